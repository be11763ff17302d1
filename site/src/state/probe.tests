import json
import test_tabs { BrowserTab, css, open_tab }
import ../acting { click_map, easing }
import ../reading { places_in }
import ../rules/geometry { point }
import ../rules/samples { careful_line, plan_in, zigzag_line }

with test_tabs

const first_of_leg_2 = "Leg 2: climb 4.5%, curve 8°, effort 5.3%"
const dead_end_1 = "Dead end 1: level, no curve, effort 0.0%"

// The reload empties its history, so any step that's added to Undo will show.
fn open_careful_line() -> BrowserTab {
  tab = open_tab("/?line={careful_line}")
  tab.reload()
  tab
}

fn expect_no_change(tab: BrowserTab) {
  expect tab.is_disabled("Undo")
  expect tab.stored(:local, "zigzag.plan.santa_rosa") == json.encode(plan_in(careful_line))
}

// The pixel of the chart that's this far along that line.
fn pixel_at(tab: BrowserTab, meters: F64) -> F64 {
  tab.bounding_box(css(".chart")).width * meters / 2049.0
}

fn expect_reading(tab: BrowserTab, reading: Str) {
  expect tab.texts(css(".readout")) == [reading]
  expect tab.attribute(css(".chart"), "aria-valuetext") == reading
  expect tab.count(css("#map .probe-mark")) == 1 and tab.count(css(".chart .probe")) == 1
}

fn expect_no_reading(tab: BrowserTab) {
  expect tab.count(css(".readout, .probe-mark, .probe")) == 0
}

fn expect_first_of_leg_2(tab: BrowserTab) {
  expect_reading(tab, first_of_leg_2)
  expect places_in(tab, ".probe-mark .span") == places_in(tab, ".ruling-mark .span")
  expect places_in(tab, ".probe-mark .span")[0] == point(836.0, 389.0)
}

// 760 m is in the fifth span of the dead end, which runs east from its switch.
fn expect_middle_of_dead_end_1(tab: BrowserTab) {
  expect_reading(tab, dead_end_1)
  from = places_in(tab, ".probe-mark .span")[0]
  expect (from - point(836.0, 389.0)).length().is_near(40.0, 0.1) and from.x > 870.0
}

test "the mouse marks a span on the map and reads it out, until it leaves the chart" {
  tab = open_careful_line()
  expect_no_reading(tab)
  tab.point_at(css(".chart"), pixel_at(tab, 808.0), 60.0)
  expect_first_of_leg_2(tab)

  tab.point_at(css(".chart"), pixel_at(tab, 760.0), 60.0)
  tab.pointer_down()
  tab.pointer_up()
  expect_middle_of_dead_end_1(tab)

  tab.hover("Help")
  expect_no_reading(tab)
  expect_no_change(tab)
}

test "a finger does so on a phone, and its span stays when it's lifted" {
  tab = open_careful_line()
  tab.resize(360, 740)
  tab.finger_down(css(".chart"), pixel_at(tab, 808.0), 60.0)
  tab.finger_up()
  expect_first_of_leg_2(tab)

  tab.finger_down(css(".chart"), pixel_at(tab, 200.0), 60.0)
  tab.finger_move(css(".chart"), pixel_at(tab, 760.0), 60.0)
  tab.finger_up()
  expect_middle_of_dead_end_1(tab)
  expect_no_change(tab)
  expect not tab.overflows_horizontally(css("html, aside, .board"))
}

test "the keyboard starts at the ruling span, and goes from span to span as far as either end" {
  tab = open_careful_line()
  tab.focus(css(".chart"))
  expect_first_of_leg_2(tab)
  for _ in 0..5 { tab.press("left") }
  expect_middle_of_dead_end_1(tab)
  for key in ["shift+right", "pageup", "pagedown", "shift+left"] { tab.press(key) }
  expect_middle_of_dead_end_1(tab)

  for key in ["home", "left"] { tab.press(key) }
  expect places_in(tab, ".probe-mark .span")[0] == point(130.0, 490.0)
  expect_reading(tab, "Leg 1: climb −0.8%, no curve, effort −0.8%")
  for key in ["end", "right"] { tab.press(key) }
  expect places_in(tab, ".probe-mark .span")[1] == point(820.0, 160.0)

  tab.press("tab")
  expect_no_reading(tab)
  expect_no_change(tab)
}

test "the chart's arrow keys leave a selected peg where it is" {
  tab = open_careful_line()
  click_map(tab, 676.0, 388.0)
  tab.press_in(css(".chart"), "left")
  expect_reading(tab, dead_end_1)
  expect tab.count(css(".peg.selected[cx='676']")) == 1 and tab.is_disabled("Undo")
}

test "the span is let go on Escape, when the line changes, and when the train sets out" {
  tab = open_tab("/?line={careful_line}")
  tab.press_in(css(".chart"), "end")
  expect tab.count(css(".readout")) == 1
  tab.press(each("escape", "ctrl+z", "r"))
  expect_no_reading(tab)
}

test "the span stays marked through a change that's refused, which cancels only a drag" {
  tab = open_tab("/?line=santa_rosa.40.open.170-490-60.850-400-60")
  click_map(tab, 170.0, 490.0)
  tab.point_at(css(".chart"), 50.0, 60.0)
  tab.press("left")
  expect tab.is_visible("A stretch of track has to be at least 40 m long.")
  expect tab.count(css(".readout")) == 1

  tab.press("right")
  expect_no_reading(tab)
}

test "there's nothing to read where there's no track" {
  tab = open_tab("/")
  tab.press_in(css(".chart"), "right")
  tab.point_at(css(".chart"), 50.0, 60.0)
  expect_no_reading(tab)

  // Most of the chart is left for the track that's still needed.
  click_map(tab, 500.0, 450.0)
  tab.point_at(css(".chart"), 50.0, 60.0)
  expect tab.has_text(css(".readout"), "Leg 1")
  tab.point_at(css(".chart"), 600.0, 60.0)
  expect_no_reading(tab)
}

test "once the line is eased, the same span climbs by just what its drag leaves" {
  tab = open_careful_line()
  tab.click(easing)
  tab.point_at(css(".chart"), pixel_at(tab, 808.0), 60.0)
  expect_reading(tab, "Leg 2: climb 3.7%, curve 8°, effort 4.5%")
  expect places_in(tab, ".probe-mark .span")[0] == point(836.0, 389.0)
}

test "pointing, clicking and End leave the saved text just as it was" {
  tab = open_tab("/?line={zigzag_line}")
  tab.reload()
  saved = tab.stored(:local, "zigzag.plan.santa_rosa") else panic("the line wasn't saved")
  tab.point_at(css(".chart"), 200.0, 60.0)
  tab.pointer_down()
  tab.pointer_up()
  tab.press("end")
  expect tab.has_text(css(".readout"), "Leg 3") and tab.is_disabled("Undo")
  expect tab.stored(:local, "zigzag.plan.santa_rosa") == saved
}
