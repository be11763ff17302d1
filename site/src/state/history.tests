import test_tabs { css, open_tab }
import ../acting { drag_map, draw_two_zigzags }
import ../reading { has_peg }

with test_tabs

test "a whole drag is one step to undo, and so are a slide and Clear" {
  tab = open_tab("/")
  expect tab.is_disabled("Undo") and tab.is_disabled("Redo") and tab.is_disabled("Clear")
  draw_two_zigzags(tab)
  drag_map(tab, [(850.0, 400.0), (860.0, 420.0), (880.0, 430.0)])
  tab.type("Dead end 1", "90")
  tab.click("Clear")
  expect tab.count(css(".peg")) == 0

  tab.click("Undo")
  expect tab.value("Dead end 1") == "90"
  tab.click("Undo")
  expect tab.value("Dead end 1") == "60" and has_peg(tab, 880, 430)
  tab.click("Undo")
  expect has_peg(tab, 850, 400)
  tab.click("Redo")
  expect has_peg(tab, 880, 430)
}
