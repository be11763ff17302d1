import test_tabs { BrowserTab, css, open_tab }
import ../acting { click_map, easing }
import ../reading { figures, places_in }

with test_tabs

test "the price that's quoted at the pointer is what a click there adds to the bill" {
  tab = open_tab("/")
  click_map(tab, 850.0, 400.0)
  before = figures(tab, ".total")[0]
  tab.point_at(css("#map"), 170.0, 270.0)
  expect tab.has_text(css(".quote"), "Zigzag, +$")
  quoted = figures(tab, ".quote")[0]

  click_map(tab, 170.0, 270.0)
  expect figures(tab, ".total") == [before + quoted] and tab.count(css(".quote")) == 0
}

test "the quote allows for the bought earth that the next stretch's spoil replaces" {
  tab = open_tab("/?line=santa_rosa.40.open.600-420-60")
  bought = css(".bill tbody tr:nth-child(3)")
  expect tab.texts(bought) == ["Bought earth 26 m³ $1 $26"] and figures(tab, ".total") == [10_268]
  tab.point_at(css("#map"), 700.0, 300.0)
  expect tab.texts(css(".quote")) == ["+$38,071"]

  click_map(tab, 700.0, 300.0)
  expect tab.texts(bought) == ["Bought earth 0 m³ $1 $0"] and figures(tab, ".total") == [48_339]
}

test "the price of a curve follows the easing" {
  tab = open_tab("/?line=santa_rosa.40.open.600-420-60")
  tab.point_at(css("#map"), 700.0, 300.0)
  uneased = figures(tab, ".quote")[0]
  tab.click(easing)
  before = figures(tab, ".total")[0]
  tab.point_at(css("#map"), 700.0, 300.0)
  quoted = figures(tab, ".quote")[0]

  click_map(tab, 700.0, 300.0)
  expect quoted > uneased and figures(tab, ".total") == [before + quoted]
}

test "the crosshair is quoted a price too" {
  tab = open_tab("/")
  tab.focus(css("#map"))
  for key in ["shift+right", "shift+right"] { tab.press(key) }
  expect tab.count(css(".quote")) == 1
  quoted = figures(tab, ".quote")

  tab.press("enter")
  expect figures(tab, ".total") == quoted and tab.count(css(".quote")) == 0
}

// Each shape of the proposal and whether it's a warning, and then its price.
fn proposal(tab: BrowserTab) -> List<Text> {
  shapes = [".proposed:not(.proposed + *)", ".proposed + .proposed", ".proposed.refused"].filter(
    shape => tab.count(css(shape)) == 1
  )
  shapes.map(shape => "{shape} {tab.attribute(css(shape), "d") else ""}") + tab.texts(css(".quote"))
}

test "the crosshair is told whatever the pointer would be, and whichever moved last is answered" {
  set_time_limit(120s)
  tab = open_tab("/?line=santa_rosa.40.open.600-490-60.400-400-60")
  tab.focus(css("#map"))

  // This walks from the railhead over clear ground, round to a zigzag, and across the line.
  var at = geometry.point(400.0, 400.0)
  var seen = List<Text>()
  for (key, dx, dy) in [
    ("up", 0.0, -50.0), ("left", -50.0, 0.0), ("down", 0.0, 50.0), ("right", 50.0, 0.0),
  ] {
    for _ in 0..if key == "down" { 4 } else { 2 } {
      tab.point_at(css("#map"), 900.0, 300.0)
      tab.press("shift+{key}")
      at += geometry.point(dx, dy)
      by_keys = proposal(tab)
      tab.point_at(css("#map"), 900.0, 310.0)
      expect proposal(tab) != by_keys
      tab.point_at(css("#map"), at.x, at.y)
      expect proposal(tab) == by_keys
      seen.extend(by_keys)
    }
  }

  expect seen.any(part => part.contains("Zigzag")) and seen.any(part => part.contains("refused"))
}

test "the next stretch warns of a kink before it's laid" {
  tab = open_tab("/?line=santa_rosa.60.open.472-332-60.162-315-60.297-250-60.300-210-60")
  tab.point_at(css("#map"), 310.0, 110.0)
  expect tab.count(css(".proposed")) == 1 and tab.count(css(".proposed.refused")) == 0
  tab.point_at(css("#map"), 400.0, 207.0)
  expect tab.count(css(".proposed.refused")) == 1 and tab.count(css(".fault")) == 0
}

test "the guides begin at the railhead, and go when the line is finished" {
  tab = open_tab("/")
  click_map(tab, 500.0, 450.0)
  expect places_in(tab, ".guide + .guide")[0] == geometry.point(500.0, 450.0)
  tab.click("Join to the mine")
  expect tab.count(css(".guide")) == 0
}
