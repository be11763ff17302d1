import test_tabs { css, open_tab }

test "Help gives the rules for curves and easing" with test_tabs {
  tab = open_tab("/")
  tab.click("Help")
  for rule in [
    "to the nearest degree and 60° at most",
    "Each degree drags like 0.1% more climb.",
    "The greatest effort is the ruling gradient",
    "a span may climb only by the posted gradient less its drag",
    "Point at the side chart",
  ] {
    expect tab.has_text(css(".help"), rule)
  }
}

test "Help explains the charge for bought earth" with test_tabs {
  tab = open_tab("/")
  tab.click("Help")
  expect tab.has_text(css(".help"), "An embankment costs $1 a cubic meter to build")
  expect tab.has_text(css(".help"), "can't supply is bought earth, at $1 a cubic meter more.")
}
