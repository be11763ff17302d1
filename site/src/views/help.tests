import test_tabs { css, open_tab }

with test_tabs

test "the help describes this mountain's engine, and lists the keys" {
  tab = open_tab("/")
  tab.click("Infiernillo")
  tab.click("Help")
  expect tab.has_text(css("dialog"), "Puma is 20 m long")
    and tab.is_visible("Remove the selected peg")
  tab.click("Back to the map")
  expect tab.count(css("dialog")) == 0
}

test "the help says what track can't be built" {
  tab = open_tab("/")
  tab.click("Help")
  expect tab.has_text(css("dialog"), "the track that's laid bends more than 60° at once")
  expect tab.has_text(css("dialog"), "less than 2 m apart, their rails may differ in height by 4 m")
}

test "Help gives the rules for curves and easing" {
  tab = open_tab("/")
  tab.click("Help")
  for rule in [
    "to the nearest degree and 60° at most",
    "Each degree drags like 0.1% more climb.",
    "The greatest effort is the ruling gradient",
    "a span may climb only by the posted gradient less its drag",
    "Point at the side chart",
  ] {
    expect tab.has_text(css(".help"), rule)
  }
}

test "Help explains the charge for bought earth" {
  tab = open_tab("/")
  tab.click("Help")
  expect tab.has_text(css(".help"), "An embankment costs $1 a cubic meter to build")
  expect tab.has_text(css(".help"), "can't supply is bought earth, at $1 a cubic meter more.")
}
