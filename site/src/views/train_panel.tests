import test_tabs { BrowserTab, css, open_tab }
import ../acting { click_map, draw_two_zigzags, easing, run_to_the_mine }
import ../reading { figures, headline, ruling }
import ../rules/samples { careful_line, hooked_line, horseshoe_line }

with test_tabs

test "the train grows with its shortest dead end, until the engine can pull no more" {
  tab = open_tab("/")
  expect tab.texts(css(".limit")) == ["Posted gradient 4.0% pulls 7"]
  tab.click(easing)
  draw_two_zigzags(tab)
  expect tab.is_visible("Vicuña and 3 wagons, 52 m")

  tab.type("Dead end 1", "130")
  expect tab.is_visible("Vicuña and 3 wagons, 52 m")
  tab.type("Dead end 2", "87")
  expect tab.texts(css(".limit"))
    == ["Posted gradient 4.0% pulls 7", "Dead end 1 130 m fits 9", "Dead end 2 87 m fits 5"]
  expect tab.texts(css(".limit .warning")) == ["fits 5"] and tab.count(css(".consist .wagon")) == 5

  tab.type("Dead end 2", "130")
  expect tab.is_visible("Vicuña and 7 wagons, 100 m")
  tab.type("Posted gradient", "60")
  expect tab.texts(css(".limit .warning")) == ["pulls 3"] and tab.count(css(".consist .wagon")) == 3
}

test "an accepted line is refused once too gentle a gradient is posted" {
  tab = open_tab("/")
  draw_two_zigzags(tab)

  // Its legs have 2,076 m in which to climb 71.39 m, which is 3.44%.
  tab.type("Posted gradient", "35")
  expect tab.has_text(css(".advice"), "Accepted")
  tab.type("Posted gradient", "34")
  expect tab.has_text(css(".advice"), "At 3.4% it needs 24 m more.")
}

test "a dead end's slider stops where the map does" {
  tab = open_tab("/")
  click_map(tab, 930.0, 460.0)
  click_map(tab, 130.0, 430.0)
  tab.type("Dead end 1", "200")
  expect tab.is_visible("70 m") and tab.value("Dead end 1") == "70"
}

test "a slider that's dragged past the map's edge is saved where it stopped" {
  tab = open_tab("/")
  click_map(tab, 930.0, 460.0)
  click_map(tab, 130.0, 430.0)
  slider = tab.bounding_box(css("[aria-label='Dead end 1']"))
  for i, share in [0.22, 0.5, 0.9] {
    tab.point_at(css("[aria-label='Dead end 1']"), slider.width * share, slider.height / 2.0)
    if i == 0 { tab.pointer_down() }
  }

  tab.pointer_up()
  tab.reload()
  expect tab.value("Dead end 1") == "70"
}

test "the engine's pull goes by the ruling gradient, if that's less than is posted" {
  tab = open_tab("/")
  tab.type("Posted gradient", "60")
  click_map(tab, 130.0, 530.0)

  // This runs downhill. On the level, 9,000 kg moves 1,800 tonnes, of which the engine is 60.
  expect ruling(tab)[0] == "Ruling gradient 0.0%" and tab.is_visible("pulls 87")
}

fn expect_careful_line_uneased(tab: BrowserTab) {
  expect not tab.is_checked(easing) and figures(tab, ".total") == [55_172]
  expect ruling(tab)
    == ["Ruling gradient 5.3%", "Climb 4.5%, drag 0.8%", "Vicuña pulls 4 wagons there."]
  expect tab.is_visible("Vicuña and 4 wagons, 64 m") and tab.count(css(".met")) == 2
}

test "easing is one step of Undo, and the bill, the train and the stars follow it" {
  tab = open_tab("/?line={careful_line}")
  expect_careful_line_uneased(tab)
  tab.click(easing)
  expect tab.is_checked(easing) and figures(tab, ".total") == [56_316]
  expect ruling(tab)
    == ["Ruling gradient 4.5%", "Climb 4.5%, drag 0.0%", "Vicuña pulls 6 wagons there."]
  expect tab.is_visible("Vicuña and 6 wagons, 88 m") and tab.count(css(".met")) == 3

  tab.click("Undo")
  expect_careful_line_uneased(tab)
  tab.click("Redo")
  expect tab.is_checked(easing)
  tab.click(easing)
  expect_careful_line_uneased(tab)
}

test "horseshoes cost a line its wagons, or else more of its budget" {
  tab = open_tab("/?line={horseshoe_line}")
  expect ruling(tab)
    == ["Ruling gradient 6.3%", "Climb 4.5%, drag 1.8%", "Vicuña pulls 3 wagons there."]
  expect tab.texts(css(".terms .muted")) == ["accepted", "3 of 6", "$23,430 left"]
  tab.click(easing)
  expect tab.texts(css(".terms .muted")) == ["accepted", "6 of 6", "$7,495 left"]
}

test "a line is accepted though its drag leaves the engine to run alone" {
  tab = open_tab("/?line={hooked_line}")
  expect ruling(tab)
    == ["Ruling gradient 11.2%", "Climb 6.0%, drag 5.2%", "Vicuña pulls 0 wagons there."]
  expect tab.is_visible("Vicuña alone, 16 m")

  run_to_the_mine(tab, 10s)
  expect headline(tab) == "Vicuña reached the mine with 0 wagons."
  expect tab.is_visible("The mine wants 6 more. Ease the gradient on curves.")
  tab.click(easing)
  expect tab.is_visible("Vicuña and 3 wagons, 52 m")
}

test "a blank map has no ruling gradient, and dead ends may allow less than a line's does" {
  tab = open_tab("/")
  expect ruling(tab) == []
  draw_two_zigzags(tab)
  expect ruling(tab)
    == ["Ruling gradient 4.7%", "Climb 4.0%, drag 0.7%", "Vicuña pulls 5 wagons there."]
  expect tab.is_visible("Vicuña and 3 wagons, 52 m")
}

test "an eased line that's too short is told how much straight track it needs" {
  tab = open_tab("/?line={hooked_line}")
  tab.type("Posted gradient", "45")
  expect tab.has_text(css(".advice"), "At 4.5% it needs 184 m more.")
  tab.click(easing)
  expect tab.has_text(css(".advice"), "At 4.5% it needs 229 m more straight track.")
}
