import test_tabs { css, open_tab }
import ../acting { click_along, easing, run_to_the_mine }
import ../reading { figures }
import ../rules/samples { careful_line, horseshoe_line }

with test_tabs

test "an example earns one star, and the contract says what it lacks" {
  tab = open_tab("/")
  expect tab.texts(css(".terms li"))
    == ["Reach the mine", "Bring 6 wagons", "Spend at most $90,000"]
  expect tab.count(css(".earned")) == 0

  tab.click("Show an example")
  over = figures(tab, ".total")[0] - 90_000
  expect tab.texts(css(".terms .muted")) == ["accepted", "5 of 6", "${over.with_commas()} over"]
  expect tab.texts(css(".met .demand")) == ["Reach the mine"]
}

test "a careful line wins all three stars, which stay on its mountain's tab" {
  tab = open_tab("/")
  click_along(tab, careful_line)
  tab.type("Posted gradient", "45")
  tab.type("Dead end 1", "88")
  expect tab.count(css(".met")) == 2
  tab.type("Dead end 2", "88")
  expect tab.count(css(".met")) == 2
  tab.click(easing)
  expect tab.count(css(".met")) == 3

  run_to_the_mine(tab, 10s)
  spare = 90_000 - figures(tab, ".total")[0]
  expect tab.is_visible("The contract is met, with ${spare.with_commas()} to spare.")

  tab.click("Infiernillo")
  expect tab.count(css(".met")) == 0 and tab.count(css("[role=tab]:first-child .earned")) == 3
}

test "a line keeps to its budget, and so earns its third star, by using its spoil" {
  // If all of its earth were bought, it would cost $91,859.
  tab = open_tab("/?line={horseshoe_line.replace(".45.", ".45e.")}")
  expect figures(tab, ".total") == [82_505] and tab.count(css(".met")) == 3
  expect tab.texts(css(".terms .muted")) == ["accepted", "6 of 6", "$7,495 left"]
  expect tab.count(css("[role=tab]:first-child .earned")) == 3

  run_to_the_mine(tab, 10s)
  expect tab.is_visible("The contract is met, with $7,495 to spare.")
}
