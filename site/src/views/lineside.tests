import test_tabs { css, open_tab, wait }
import ../acting { draw_two_zigzags }
import ../reading { position }
import ../rules/mountains

with test_tabs

test "the close view has the whole train, and follows it from the station's altitude to the mine's" {
  tab = open_tab("/")
  tab.set_frame_rate(4)
  draw_two_zigzags(tab)
  tab.click("Run the train")
  expect tab.count(css(".lineside .wagon")) == 3 and tab.count(css(".current .buffer-stop")) == 1

  // The engine's middle is 44 m from the station, where the rails follow a slight dip.
  ground = mountains.Mountain.santa_rosa.terrain().altitude(position(tab, "#map .engine"))
  expect position(tab, ".leader").x == 44.0 and position(tab, ".leader").y.is_near(-ground, 1.0)

  tab.click("Full steam")
  wait(5s)
  expect tab.count(css(".current .buffer-stop")) == 2
  wait(6s)
  expect position(tab, ".leader").y.is_near(-2466.4, 0.5)
    and tab.count(css(".current .timber")) == 1

  tab.click("Edit the line")
  expect tab.count(css(".lineside")) == 0 and tab.count(css(".long-section")) == 1
}

test "the engine faces the way that it does on the map" {
  tab = open_tab("/")
  for (title, faces_east) in [("Santa Rosa", true), ("El Nevado", false)] {
    tab.click(title)
    tab.click("Show an example")
    tab.click("Run the train")
    wagon = tab.bounding_boxes(css(".lineside .wagon"))[0]
    expect (tab.bounding_box(css(".leader")).x > wagon.x) == faces_east
  }
}
