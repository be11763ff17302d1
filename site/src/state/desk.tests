import test_tabs { BrowserTab, css, open_tab }
import ../acting { click_map, drag_map, draw_two_zigzags, easing }
import ../reading { figures, has_peg }
import ../rules/samples { careful_line }

with test_tabs

test "a whole drag is one step to undo, and so are a slide and Clear" {
  tab = open_tab("/")
  expect tab.is_disabled("Undo") and tab.is_disabled("Redo") and tab.is_disabled("Clear")
  draw_two_zigzags(tab)
  drag_map(tab, [(850.0, 400.0), (860.0, 420.0), (880.0, 430.0)])
  tab.type("Dead end 1", "90")
  tab.click("Clear")
  expect tab.count(css(".peg")) == 0

  tab.click("Undo")
  expect tab.value("Dead end 1") == "90"
  tab.click("Undo")
  expect tab.value("Dead end 1") == "60" and has_peg(tab, 880, 430)
  tab.click("Undo")
  expect has_peg(tab, 850, 400)
  tab.click("Redo")
  expect has_peg(tab, 880, 430)
}

test "each mountain keeps its own line and history, and the lines outlast a reload" {
  tab = open_tab("/")
  click_map(tab, 500.0, 450.0)
  tab.click("Infiernillo")
  expect tab.count(css(".peg")) == 0 and tab.is_disabled("Undo")
  click_map(tab, 300.0, 460.0)

  tab.reload()
  expect has_peg(tab, 300, 460)
  tab.click("Santa Rosa")
  expect has_peg(tab, 500, 450)
}

pub type Grip = peg | buffer | track | ground | gradient_slider | stub_slider
type Ending = lift | interruption | escape

// The element that's dragged on, and from where to where, on a line through 850-400 and 170-270.
pub fn path_of(grip: Grip) -> (Str, (F64, F64), (F64, F64)) {
  match grip {
    :peg => ("#map", (850.0, 400.0), (800.0, 430.0))
    :buffer => ("#map", (915.0, 400.0), (960.0, 400.0))
    :track => ("#map", (510.0, 335.0), (500.0, 370.0))
    :ground => ("#map", (300.0, 200.0), (600.0, 150.0))
    :gradient_slider => ("[aria-label='Posted gradient']", (50.0, 8.0), (90.0, 8.0))
    :stub_slider => ("[aria-label='Dead end 1']", (20.0, 8.0), (50.0, 8.0))
  }
}

fn touch_and_move(tab: BrowserTab, grip: Grip) {
  (selector, from, to) = path_of(grip)
  tab.finger_down(css(selector), from.0, from.1)
  tab.finger_move(css(selector), to.0, to.1)
}

test "however a gesture ends, the line that's shown is the one that's saved" {
  set_time_limit(120s)
  tab = open_tab("/?line=santa_rosa.40.open.850-400-60.170-270-60")
  before = figures(tab, ".total")
  touch_and_move(tab, each(Grip.all))
  during = figures(tab, ".total")
  expect during != before

  ending = each(Ending.all)
  if ending == :escape { tab.press("escape") }
  if ending == :interruption { tab.cancel_touch() } else { tab.finger_up() }

  expected = if ending == :lift { during } else { before }
  expect figures(tab, ".total") == expected
  tab.reload()
  expect figures(tab, ".total") == expected
}

test "easing belongs to one mountain's line, and outlasts Clear but not an example" {
  tab = open_tab("/?line={careful_line}")
  tab.click(easing)
  for other in ["Infiernillo", "El Nevado"] {
    tab.click(other)
    expect not tab.is_checked(easing)
  }

  tab.click("Santa Rosa")
  tab.click("Clear")
  expect tab.is_checked(easing) and tab.count(css(".peg")) == 0
  tab.click("Show an example")
  expect not tab.is_checked(easing)
}
