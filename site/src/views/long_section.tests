import test_tabs { css, open_tab }
import ../acting { click_map, draw_two_zigzags }
import ../reading { places_in }

with test_tabs

test "the rails that are drawn climb from station to mine within 4%, and are level in dead ends" {
  tab = open_tab("/")
  draw_two_zigzags(tab)

  // After the ground, each stretch has a path for its work and a path for its rails.
  var railhead = point(0.0, -2395.1)
  var level = 0.0
  for i in 0..tab.count(css(".grade")) {
    selector = ".grade:nth-child({2 * i + 3})"
    is_level = tab.count(css("{selector}.level")) == 1
    for at in places_in(tab, selector) {
      step = at - railhead
      expect step.y.abs() <= 0.04 * step.x + 0.1  // Paths are rounded to a tenth of a meter.
      if is_level and step.y == 0.0 { level += step.x }
      railhead = at
    }
  }

  expect railhead == point(2196.0, -2466.4) and level == 120.0
  expect tab.texts(css(".distance")) == ["0 m", "500 m", "1,000 m", "1,500 m", "2,000 m"]
}

test "a line that's too short is drawn ending below the mine, with the climb that's left" {
  tab = open_tab("/")
  click_map(tab, 820.0, 160.0)
  expect places_in(tab, ".to-come") == [point(764.0, -2425.6), point(1784.0, -2466.4)]
  expect places_in(tab, ".ground").has(point(764.0, -2466.4))
}

test "the mine's dot is where the rails end, between the right labels of altitude" {
  tab = open_tab("/")
  draw_two_zigzags(tab)
  dot = tab.bounding_box(css(".chart circle"))
  last_rails = tab.bounding_box(css(".grade:last-child"))
  expect dot.overlaps(last_rails)

  labels = tab.bounding_boxes(css(".altitude"))
  expect tab.texts(css(".altitude")) == ["2,400", "2,425", "2,450", "2,475"]
  expect labels[3].y < dot.y < labels[2].y
}
