// What a person does on the map, in its own meters.
import test_tabs { BrowserTab, css, wait }
import ./rules/samples { plan_in, zigzag_line }

pub const easing = "Ease the gradient on curves"

pub fn click_map(tab: BrowserTab, x: F64, y: F64) {
  tab.point_at(css("#map"), x, y)
  tab.pointer_down()
  tab.pointer_up()
}

// Clicks at each peg of a link's line, and then at the mine if it's joined.
pub fn click_along(tab: BrowserTab, line: Str) {
  for at in plan_in(line).corners()[1..] { click_map(tab, at.x, at.y) }
}

pub fn draw_two_zigzags(tab: BrowserTab) { click_along(tab, zigzag_line) }

// Presses at the first place, and moves through the others without letting go.
pub fn hold_and_move(tab: BrowserTab, places: [(F64, F64)]) {
  for i, (x, y) in places {
    tab.point_at(css("#map"), x, y)
    if i == 0 { tab.pointer_down() }
  }
}

pub fn drag_map(tab: BrowserTab, places: [(F64, F64)]) {
  hold_and_move(tab, places)
  tab.pointer_up()
}

// Runs the train at full steam for this long, which has to be enough for it to arrive.
pub fn run_to_the_mine(tab: BrowserTab, time: Duration) {
  tab.set_frame_rate(4)
  tab.click("Run the train")
  tab.click("Full steam")
  wait(time)
  expect tab.is_visible("Run it again")
}
