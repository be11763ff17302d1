import test_tabs { css, open_tab, wait }
import ../acting { click_map, easing }
import ../reading { figures, has_peg }
import ../rules/samples { careful_line, zigzag_line }

with test_tabs

test "a friend who opens the link gets the same train and the same bill" {
  tab = open_tab("/")
  tab.click("El Nevado")
  tab.click("Show an example")
  tab.click("Share")
  copied = tab.copied() else panic("nothing was copied")
  (_, some(query)) = copied.cut('?') else panic("the link has no line")

  friend = open_tab("/?{query}", browser: "phone")
  expect friend.texts(css(".limit")) == tab.texts(css(".limit"))
  expect figures(friend, ".total") == figures(tab, ".total")

  friend.click("Clear")
  friend.reload()
  expect friend.count(css(".peg")) == 0
}

test "an eased line opens to the same figures from its link, and after a reload" {
  tab = open_tab("/?line={careful_line}")
  tab.click(easing)
  shown = tab.texts(css("aside section"))
  tab.click("Share")
  copied = tab.copied() else panic("nothing was copied")
  (_, some(query)) = copied.cut('?') else panic("the link has no line")
  expect query == "line={careful_line.replace(".45.", ".45e.")}"

  friend = open_tab("/?{query}", browser: "phone")
  expect friend.is_checked(easing) and friend.texts(css("aside section")) == shown
  tab.reload()
  expect tab.is_checked(easing) and tab.texts(css("aside section")) == shown
}

test "a link asks before it replaces someone's own line" {
  tab = open_tab("/")
  click_map(tab, 500.0, 450.0)
  tab.visit("/?line=santa_rosa.40.open.700-400-60")
  tab.click("Keep mine")
  expect has_peg(tab, 500, 450)

  tab.visit("/?line=santa_rosa.40.open.700-400-60")
  tab.click("Open it")
  expect has_peg(tab, 700, 400)
  tab.click("Undo")
  expect has_peg(tab, 500, 450)
}

test "a link to the line that's already there asks nothing, and adds no step to Undo" {
  address = "/?line={zigzag_line}"
  tab = open_tab(address)
  tab.visit(address)
  expect tab.count(css("dialog")) == 0
  expect figures(tab, ".total") == [146_178] and tab.is_disabled("Undo")
}

test "a double click answers a link's question, and sets no peg behind it" {
  (answer, x, y) = each(("Keep mine", 400, 450), ("Open it", 600, 420))
  tab = open_tab("/")
  tab.resize(1440, 900)
  click_map(tab, 400.0, 450.0)
  tab.visit("/?line=santa_rosa.40.open.600-420-60")
  tab.double_click(answer)
  expect has_peg(tab, x, y) and tab.count(css(".peg")) == 1

  // A new click counts at once, and in a moment it does even where the button was.
  click_map(tab, 900.0, 480.0)
  wait(1s)
  click_map(tab, 749.0, 355.0)
  expect has_peg(tab, 900, 480) and has_peg(tab, 749, 355)
}

test "a damaged link says so" {
  tab = open_tab("/?line=santa_rosa.40.open.700-4")
  expect tab.is_visible("That link is damaged, so its line can't be shown.")
}
