import test_tabs { css, open_tab }
import ../acting { click_map }
import ../reading { figures, places_in }

with test_tabs

test "the price that's quoted at the pointer is what a click there adds to the bill" {
  tab = open_tab("/")
  click_map(tab, 850.0, 400.0)
  before = figures(tab, ".total")[0]
  tab.point_at(css("#map"), 170.0, 270.0)
  expect tab.has_text(css(".quote"), "Zigzag, +$")
  quoted = figures(tab, ".quote")[0]

  click_map(tab, 170.0, 270.0)
  expect figures(tab, ".total") == [before + quoted] and tab.count(css(".quote")) == 0
}

test "the crosshair is quoted a price too" {
  tab = open_tab("/")
  tab.focus(css("#map"))
  for key in ["shift+right", "shift+right"] { tab.press(key) }
  expect tab.count(css(".quote")) == 1
  quoted = figures(tab, ".quote")

  tab.press("enter")
  expect figures(tab, ".total") == quoted and tab.count(css(".quote")) == 0
}

test "the guides begin at the railhead, and go when the line is finished" {
  tab = open_tab("/")
  click_map(tab, 500.0, 450.0)
  expect places_in(tab, ".guide + .guide")[0] == geometry.point(500.0, 450.0)
  tab.click("Join to the mine")
  expect tab.count(css(".guide")) == 0
}
