// What the pointer and the keys do on a slider.
import ../rules/plan { Change }
import ./desk
import ./dragging { Drag }
import ./keyboard

// The browser moves a slider by these.
const own_keys = [
  "ArrowLeft", "ArrowRight", "ArrowUp", "ArrowDown", "Home", "End", "PageUp", "PageDown",
]

pub helper grip() {
  // The browser goes on sliding after a drag is canceled, so it's kept until the pointer lets go.
  var drag: Drag? = none

  pub fn down(event: PointerEvent) {
    if event.button == 0 { @drag = dragging.begin() }
  }

  pub fn slide(change: Change) {
    if @drag is some(drag) { dragging.try_out(drag, change) } else { desk.apply(change) }
  }

  pub fn up() {
    if @drag.take() is some(drag) { dragging.finish(drag) }
  }

  pub fn cancel() {
    @drag = none
    desk.let_go_of_everything()
  }

  pub fn press(event: KeyEvent) {
    if own_keys.has(event.key) { dragging.cancel() }

    // A drag takes the focus from the map, but not the selected peg's keys.
    if @drag is not none { keyboard.press_on_selected_peg(event) }
  }
}
