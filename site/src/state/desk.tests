import test_tabs { css, open_tab }
import ../acting { click_map, easing }
import ../reading { has_peg }
import ../rules/samples { careful_line }

with test_tabs

test "each mountain keeps its own line and history, and the lines outlast a reload" {
  tab = open_tab("/")
  click_map(tab, 500.0, 450.0)
  tab.click("Infiernillo")
  expect tab.count(css(".peg")) == 0 and tab.is_disabled("Undo")
  click_map(tab, 300.0, 460.0)

  tab.reload()
  expect has_peg(tab, 300, 460)
  tab.click("Santa Rosa")
  expect has_peg(tab, 500, 450)
}

test "easing belongs to one mountain's line, and outlasts Clear but not an example" {
  tab = open_tab("/?line={careful_line}")
  tab.click(easing)
  for other in ["Infiernillo", "El Nevado"] {
    tab.click(other)
    expect not tab.is_checked(easing)
  }

  tab.click("Santa Rosa")
  tab.click("Clear")
  expect tab.is_checked(easing) and tab.count(css(".peg")) == 0
  tab.click("Show an example")
  expect not tab.is_checked(easing)
}
