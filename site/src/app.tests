import test_tabs { css, open_tab }
import ./acting { click_map, draw_two_zigzags, easing, run_to_the_mine }
import ./reading { figures, headline, places_in, position }
import ./rules/samples { plan_in, zigzag_line }

with test_tabs

test "each mountain's contours run where its ground is at their altitude" {
  tab = open_tab("/")
  for (choice, altitude) in [(Mountain.santa_rosa, 2450), (:infiernillo, 3335), (:nevado, 4700)] {
    tab.click(choice.title)
    contour = places_in(tab, "[data-altitude='{altitude}']")
      .filter(at => 0.0 <= at.x <= 1000.0 and 0.0 <= at.y <= 580.0)
    expect contour.size > 100
    expect contour.all(at => choice.terrain().altitude(at).is_near(F64(altitude), 0.5))
  }
}

test "clicks lay a line, with a dead end at each sharp turn" {
  tab = open_tab("/")
  expect headline(tab) == "Click the map to lay track from the station."
  draw_two_zigzags(tab)

  // The legs are about 725, 692 and 659 m long, and each dead end is 60 m.
  expect headline(tab) == "Accepted: 2,196 m of track, with 2 zigzags."
  expect tab.count(css(".peg")) == 2 and tab.texts(css(".buffer")) == ["1", "2"]
  expect position(tab, ".buffer + .buffer").x.is_near(104.0, 1.0)
}

test "the first line in README.md has the figures that it gives" {
  tab = open_tab("/?line={zigzag_line}")
  expect headline(tab) == "Accepted: 2,196 m of track, with 2 zigzags."
  expect figures(tab, ".total") == [146_178] and tab.count(css(".met")) == 1
  run_to_the_mine(tab, 12s)
  expect headline(tab) == "Vicuña reached the mine with 3 wagons."

  for slider in ["Dead end 1", "Dead end 2"] { tab.type(slider, "88") }
  tab.click(easing)
  expect tab.is_visible("Vicuña and 6 wagons, 88 m")
  expect figures(tab, ".total") == [158_642] and tab.count(css(".met")) == 2
}

test "a line straight up the mountain is refused, and can be drawn on" {
  tab = open_tab("/")
  expect tab.texts(css(".station, .mine")) == ["Station, 2,395 m", "Mine, 2,466 m"]
  click_map(tab, 820.0, 160.0)
  expect headline(tab) == "Refused: too short for the climb."

  // The climb of 71.39 m takes 1,785 m of track, and the mine is 764 m away.
  expect tab.has_text(css(".advice span"), "At 4.0% it needs 1,021 m more.")

  tab.click("Keep drawing")
  click_map(tab, 130.0, 290.0)

  // 200 m at 4% climbs 8 m, though the ground climbs far more.
  expect headline(tab) == "63 m still to climb."
  expect places_in(tab, "#map .tunnel").last()?.y == 290.0
}

test "a line that crosses itself is refused, and the place is ringed" {
  tab = open_tab("/")
  for (x, y) in [(600.0, 490.0), (400.0, 300.0), (400.0, 540.0)] { click_map(tab, x, y) }
  expect headline(tab) == "Refused: the line runs into itself."
  expect tab.count(css(".fault")) == 1
}

test "a peg that's too near the last one is refused" {
  tab = open_tab("/")
  click_map(tab, 400.0, 450.0)
  click_map(tab, 430.0, 450.0)
  expect tab.is_visible("A stretch of track has to be at least 40 m long.")
  expect tab.count(css(".peg")) == 1
}

test "the page fits a phone, where a line can be drawn by tapping" {
  tab = open_tab("/")
  tab.resize(360, 740)
  for at in plan_in(zigzag_line).corners()[1..] {
    tab.finger_down(css("#map"), at.x, at.y)
    tab.finger_up()
  }

  expect not tab.overflows_horizontally(css("html, aside, .advice"))
  tab.tap("Run the train")
  expect not tab.overflows_horizontally(css("html, aside, .advice"))
}

test "nothing that's done at random breaks the page" {
  set_time_limit(120s)
  tab = open_tab("/")
  tab.set_frame_rate(4)
  tab.click("Show an example")
  tab.run_random_steps(60)
}
