// What the pointer and the keys do on a slider.
import ../rules/plan { Change }
import ./desk { Drag }
import ./keyboard

// The browser moves a slider by these.
const own_keys = [
  "ArrowLeft", "ArrowRight", "ArrowUp", "ArrowDown", "Home", "End", "PageUp", "PageDown",
]

pub helper grip() {
  // The browser goes on sliding after a drag is canceled, so it's kept until the pointer lets go.
  var drag: Drag? = none

  pub fn down(event: PointerEvent) {
    if event.button == 0 { @drag = desk.begin_drag() }
  }

  pub fn slide(change: Change) {
    if @drag is some(drag) { desk.try_out(drag, change) } else { desk.make(change) }
  }

  pub fn up() {
    if @drag.take() is some(drag) { desk.finish(drag) }
  }

  pub fn cancel() {
    @drag = none
    desk.settle()
  }

  pub fn press(event: KeyEvent) {
    if own_keys.has(event.key) { desk.cancel_drag() }

    // A drag takes the focus from the map, but not the selected peg's keys.
    if @drag is not none and desk.selected is not none {
      keyboard.press_on_map(event)
      keyboard.hide_crosshair()
    }
  }
}
