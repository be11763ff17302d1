import test_tabs { css, open_tab }
import ../acting { click_map, drag_map, draw_two_zigzags, easing }
import ../reading { has_peg }
import ../rules/samples { careful_line }

with test_tabs

test "a whole drag is one step to undo, and so are a slide and Clear" {
  tab = open_tab("/")
  expect tab.is_disabled("Undo") and tab.is_disabled("Redo") and tab.is_disabled("Clear")
  draw_two_zigzags(tab)
  drag_map(tab, [(850.0, 400.0), (860.0, 420.0), (880.0, 430.0)])
  tab.type("Dead end 1", "90")
  tab.click("Clear")
  expect tab.count(css(".peg")) == 0

  tab.click("Undo")
  expect tab.value("Dead end 1") == "90"
  tab.click("Undo")
  expect tab.value("Dead end 1") == "60" and has_peg(tab, 880, 430)
  tab.click("Undo")
  expect has_peg(tab, 850, 400)
  tab.click("Redo")
  expect has_peg(tab, 880, 430)
}

test "each mountain keeps its own line and history, and the lines outlast a reload" {
  tab = open_tab("/")
  click_map(tab, 500.0, 450.0)
  tab.click("Infiernillo")
  expect tab.count(css(".peg")) == 0 and tab.is_disabled("Undo")
  click_map(tab, 300.0, 460.0)

  tab.reload()
  expect has_peg(tab, 300, 460)
  tab.click("Santa Rosa")
  expect has_peg(tab, 500, 450)
}

test "easing belongs to one mountain's line, and outlasts Clear but not an example" {
  tab = open_tab("/?line={careful_line}")
  tab.click(easing)
  for other in ["Infiernillo", "El Nevado"] {
    tab.click(other)
    expect not tab.is_checked(easing)
  }

  tab.click("Santa Rosa")
  tab.click("Clear")
  expect tab.is_checked(easing) and tab.count(css(".peg")) == 0
  tab.click("Show an example")
  expect not tab.is_checked(easing)
}
