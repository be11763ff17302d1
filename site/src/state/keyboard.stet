// The page's shortcuts, and drawing on the map without a pointer.
import widgets/shortcuts { Command }
import ../rules/geometry { Point, point }
import ../rules/picking { target_at }
import ../rules/plan { peg_near }
import ./camera
import ./desk
import ./dragging
import ./pointer
import ./ride
import ./selection

pub type Shortcut = undo | redo | remove_peg | let_go | run_train

pub const commands: List<Command<Shortcut>> = [
  Command { id: :undo, label: "Undo", keys: "mod+z" },
  Command { id: :redo, label: "Redo", keys: "mod+shift+z" },
  Command { id: :remove_peg, label: "Remove the selected peg", keys: "delete" },
  Command { id: :let_go, label: "Let go of a peg, or cancel a drag", keys: "escape" },
  Command { id: :run_train, label: "Run the train", keys: "r" },
]

var listener = shortcuts.Listener()

pub fn press_on_page(event: KeyEvent) {
  shortcut = @listener.press(event, commands) else return
  match shortcut {
    :undo => desk.undo()
    :redo => desk.redo()
    :remove_peg => remove_selected()
    :let_go => desk.let_go_of_everything()
    :run_train => ride.start()
  }
}

fn remove_selected() {
  if selection.peg is some(peg) { desk.apply(:remove(peg)) }
}

// The crosshair moves this many meters at a time, so it can always be brought this near a peg.
const step = 10.0

pub var crosshair: Point? = none

pub live aim = @crosshair.map(at => (target_at(desk.line, at, step), at))

pub fn hide_crosshair() { @crosshair = none }

type DrawingKey = arrow(offset: Point) | enter | backspace

// Takes a key for drawing, if it's one of those, so that the browser does nothing with it.
fn take_key(event: KeyEvent) -> DrawingKey? {
  if event.ctrl or event.meta or event.alt { return none }
  stride = if event.shift { 5.0 * step } else { step }
  key: DrawingKey = match event.key {
    "ArrowLeft" => :arrow(point(-stride, 0.0))
    "ArrowRight" => :arrow(point(stride, 0.0))
    "ArrowUp" => :arrow(point(0.0, -stride))
    "ArrowDown" => :arrow(point(0.0, stride))
    "Enter" => :enter
    "Backspace" => :backspace
    else => return none
  }

  // A pointer that's been left on the map gives way to the keys, until it moves again.
  pointer.leave()
  event.prevent_default()
  key
}

// The arrows move the selected peg if there is one, and the crosshair goes with it.
pub fn press_on_map(event: KeyEvent) {
  key = take_key(event) else return
  match key {
    :arrow(offset) => {
      at = if selection.peg is some(peg) { nudge(peg, offset) } else { beside_crosshair(offset) }
      @crosshair = at
      camera.center_on(at)
    }
    :enter => tap_at_crosshair()
    :backspace => remove_selected()
  }
}

// Just the selected peg's keys, for when the map hasn't the focus and so has no crosshair.
pub fn press_on_selected_peg(event: KeyEvent) {
  peg = selection.peg else return
  key = take_key(event) else return
  match key {
    :arrow(offset) => camera.center_on(nudge(peg, offset))
    :enter => {}
    :backspace => remove_selected()
  }
}

fn tap_at_crosshair() {
  if @crosshair is none { return }

  // It has to be aimed at the line as it was before any drag.
  dragging.cancel()
  if @aim is some((target, at)) { pointer.tap(target, at) }
}

fn beside_crosshair(offset: Point) -> Point {
  peg_near((@crosshair else desk.current.railhead()) + offset).place()
}

// Moves a peg half as far as the crosshair would go, and returns where it ends up.
fn nudge(peg: Int, offset: Point) -> Point {
  // A drag may have moved the peg, or put another in before it.
  dragging.cancel()
  desk.apply(:move(peg, desk.current.pegs[peg].place() + offset / 2.0))
  selection.choose_peg(peg)
  desk.current.pegs[peg].place()
}
