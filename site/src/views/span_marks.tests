import test_tabs { BrowserTab, css, open_tab }
import ../acting { drag_map, easing }
import ../reading { has_peg, numbers_in, places_in, position }
import ../rules/geometry { distance, point }
import ../rules/samples { careful_line, horseshoe_line }

with test_tabs

// How far along a line of this length the side chart's mark is.
fn meters_marked(tab: BrowserTab, length: F64) -> F64 {
  numbers_in(tab.attribute(css(".chart .ruling-mark"), "x") else "")[0] / 100.0 * length
}

test "the map and the side chart both mark the ruling span" {
  tab = open_tab("/?line={careful_line}")

  // Leg 2 leaves its switch westward, after 803 m of track.
  [from, to] = places_in(tab, "#map .ruling-mark .span") else panic("a span has two ends")
  expect from == point(836.0, 389.0) and distance(from, to).is_near(10.0, 0.1) and to.x < 827.0
  expect distance(position(tab, "#map .ruling-mark g"), from.mix(to, 0.5)) < 0.1
  expect meters_marked(tab, 2049.0).is_near(808.0, 0.01) and tab.count(css(".fault")) == 0

  // Most of the eased line takes an effort of 4.5%, and the fourth span is the first that does.
  tab.click(easing)
  expect distance(places_in(tab, "#map .ruling-mark .span")[0], point(130.0, 490.0))
    .is_near(30.0, 0.1)
  expect meters_marked(tab, 2049.0).is_near(35.0, 0.01)

  tab.click("Clear")
  expect tab.count(css(".ruling-mark")) == 0
}

test "of two horseshoes, the first is marked" {
  tab = open_tab("/?line={horseshoe_line}")
  expect places_in(tab, "#map .ruling-mark .span")[0] == point(838.0, 384.4)
}

test "the side chart's arrow stands on the rails" {
  tab = open_tab("/?line={careful_line}")
  arrow = tab.bounding_box(css(".chart .arrow"))
  dead_end = tab.bounding_boxes(css(".grade.level")).filter(box => box.x < arrow.x).last()
    else panic("dead end 1 is before it")
  expect (arrow.x + arrow.width / 2.0).is_near(dead_end.x + dead_end.width, 5.0)
  expect (arrow.y + arrow.height).is_near(dead_end.y, 5.0)
}

test "a peg is dragged through the mark as if it weren't there" {
  tab = open_tab("/?line={careful_line}")
  drag_map(tab, [(831.0, 388.0), (860.0, 395.0)])
  expect has_peg(tab, 860, 395) and tab.count(css(".peg")) == 7
}
