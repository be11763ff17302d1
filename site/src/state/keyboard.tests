import test_tabs { css, open_tab }
import ../reading { has_peg, headline }

with test_tabs

test "a peg can be laid, moved, removed and brought back with keys alone" {
  tab = open_tab("/")
  tab.focus(css("#map"))
  for key in ["shift+right", "shift+right", "up", "enter"] { tab.press(key) }
  expect has_peg(tab, 230, 480)
  for key in ["enter", "left", "down"] { tab.press(key) }
  expect has_peg(tab, 225, 485)
  tab.press("delete")
  expect tab.count(css(".peg")) == 0
  tab.press("ctrl+z")
  expect has_peg(tab, 225, 485)
}

test "R runs the train, but only on an accepted line" {
  tab = open_tab("/")
  tab.press("r")
  expect headline(tab) == "Click the map to lay track from the station."
  tab.click("Show an example")
  tab.press("r")
  expect headline(tab) == "Climbing leg 1 of 3."
}
