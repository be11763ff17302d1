import test_tabs { css, open_tab }
import ../acting { click_map, drag_map }
import ../reading { has_peg }

with test_tabs

test "on a zoomed map, a click lays a peg where it points, and a drag pans" {
  tab = open_tab("/")
  tab.click("Zoom in")
  expect tab.attribute(css("#map"), "viewBox") == "250 145 500 290"
  click_map(tab, 400.0, 400.0)
  expect has_peg(tab, 400, 400)

  drag_map(tab, [(300.0, 200.0), (700.0, 400.0)])
  expect tab.attribute(css(".backdrop"), "viewBox") == "0 0 500 290" and tab.count(css(".peg")) == 1
  tab.click("Zoom in")
  tab.click(css(".sheet button:last-child"))
  expect tab.attribute(css("#map"), "viewBox") == "0 0 1000 580"
}

test "a pinch zooms, and leaves alone the peg that it began on" {
  tab = open_tab("/")
  click_map(tab, 400.0, 400.0)
  tab.finger_down(css("#map"), 400.0, 400.0)
  tab.finger_down(css("#map"), 600.0, 300.0, finger: 2)
  tab.finger_move(css("#map"), 250.0, 450.0)
  tab.finger_up()
  tab.finger_up(finger: 2)
  expect tab.is_enabled("Zoom out") and has_peg(tab, 400, 400) and tab.count(css(".peg")) == 1
}

test "another mountain shows its whole map" {
  tab = open_tab("/")
  click_map(tab, 995.0, 575.0)
  tab.click("Zoom in")
  expect tab.attribute(css("#map"), "viewBox") == "250 145 500 290"
  tab.click("Infiernillo")
  expect tab.attribute(css("#map"), "viewBox") == "0 0 1000 580"
}
