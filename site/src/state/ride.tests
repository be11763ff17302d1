import test_tabs { BrowserTab, css, open_tab, wait }
import ../acting { click_map, draw_two_zigzags, easing, run_to_the_mine }
import ../reading { headline, position }
import ../rules/geometry { distance, point }

with test_tabs

fn ready_to_run() -> BrowserTab {
  tab = open_tab("/")
  tab.set_frame_rate(4)
  draw_two_zigzags(tab)
  tab
}

test "the train climbs each leg in turn, and reaches the mine" {
  tab = ready_to_run()
  tab.click("Run the train")
  expect headline(tab) == "Climbing leg 1 of 3." and tab.count(css("#map .car")) == 3
  wait(18s)
  expect headline(tab) == "Climbing leg 2 of 3."
    and tab.is_visible("The train is backing up the mountain.")

  tab.click("Full steam")
  wait(6s)
  expect headline(tab) == "Vicuña reached the mine with 3 wagons."
  expect tab.is_visible("The mine wants 3 more. Lengthen the shortest dead end.")
  expect distance(position(tab, "#map .engine"), point(820.0, 160.0)) < 10.0

  tab.click("Run it again")
  expect distance(position(tab, "#map .engine"), point(130.0, 490.0)).is_near(44.0, 0.5)
}

test "a paused train stands still until it's told to go on" {
  tab = ready_to_run()
  tab.click("Run the train")
  wait(3s)
  tab.click("Pause")
  stopped_at = position(tab, "#map .engine")
  wait(3s)
  expect position(tab, "#map .engine") == stopped_at
  tab.click("Go on")
  wait(1s)
  expect 30.0 < distance(position(tab, "#map .engine"), stopped_at) < 80.0
}

test "changing the line or the mountain takes the train off" {
  tab = ready_to_run()
  tab.click("Run the train")
  tab.type("Dead end 1", "30")
  expect tab.count(css("#map .engine")) == 0

  tab.click("Run the train")
  expect tab.count(css("#map .car")) == 1
  tab.click("El Nevado")
  expect tab.count(css("#map .engine")) == 0
}

test "so does easing, and the train then runs on the eased line" {
  tab = ready_to_run()
  tab.click("Run the train")
  expect tab.count(css("#map .engine")) == 1
  tab.click(easing)
  expect tab.count(css("#map .engine")) == 0

  run_to_the_mine(tab, 12s)
  expect headline(tab) == "Vicuña reached the mine with 3 wagons."
}

test "no train runs on a line that's refused" {
  tab = open_tab("/")
  click_map(tab, 820.0, 160.0)
  expect tab.texts(css(".advice button")) == ["Keep drawing"]
}
