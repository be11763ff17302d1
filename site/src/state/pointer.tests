import test_tabs { css, open_tab }
import ../acting { click_map, drag_map, draw_two_zigzags, hold_and_move }
import ../reading { figures, has_peg, headline, position }
import ../rules/samples { open_zigzag_line }

with test_tabs

test "the bill follows a peg while it's dragged" {
  tab = open_tab("/")
  draw_two_zigzags(tab)
  before = figures(tab, ".total")
  hold_and_move(tab, [(850.0, 400.0), (880.0, 430.0)])
  expect has_peg(tab, 880, 430) and figures(tab, ".total") != before

  tab.pointer_up()
  tab.point_at(css("#map"), 700.0, 500.0)
  expect has_peg(tab, 880, 430) and tab.count(css(".peg")) == 2
}

test "a peg that's dragged onto its neighbor stays where it was last allowed" {
  tab = open_tab("/")
  draw_two_zigzags(tab)
  drag_map(tab, [(850.0, 400.0), (500.0, 400.0), (175.0, 275.0)])
  expect has_peg(tab, 500, 400)
}

test "dragging a buffer stop lengthens its dead end" {
  tab = open_tab("/")
  draw_two_zigzags(tab)
  drag_map(tab, [(104.0, 270.0), (64.0, 280.0)])
  expect tab.value("Dead end 2") == "100" and tab.value("Dead end 1") == "60"
}

test "so does dragging the dead end's own track" {
  tab = open_tab("/")
  draw_two_zigzags(tab)
  drag_map(tab, [(140.0, 270.0), (100.0, 280.0)])
  expect tab.value("Dead end 2") == "100" and tab.count(css(".peg")) == 2
}

test "dragging the track bends it at a new peg, which can be removed again" {
  tab = open_tab("/")
  draw_two_zigzags(tab)
  before = headline(tab)
  drag_map(tab, [(510.0, 335.0), (510.0, 350.0), (500.0, 365.0)])
  expect has_peg(tab, 500, 365) and tab.count(css(".peg")) == 3 and tab.count(css(".buffer")) == 2

  click_map(tab, 500.0, 365.0)
  tab.click("Remove peg")
  expect tab.count(css(".peg")) == 2 and headline(tab) == before
}

test "a second click in the same place selects the peg, and doesn't lay another" {
  tab = open_tab("/")
  click_map(tab, 500.0, 450.0)
  click_map(tab, 500.0, 450.0)
  expect tab.count(css(".peg")) == 1 and tab.count(css(".peg.selected")) == 1
}

test "a whole line can be drawn in one stroke" {
  tab = open_tab("/")
  drag_map(tab, [
    (130.0, 490.0), (850.0, 400.0), (840.0, 398.0), (170.0, 270.0), (790.0, 165.0), (820.0, 160.0),
  ])
  expect headline(tab) == "Accepted: 2,196 m of track, with 2 zigzags."
}

test "a buffer stop at the edge of the map can still be taken hold of" {
  tab = open_tab("/")
  click_map(tab, 950.0, 460.0)
  click_map(tab, 130.0, 430.0)
  drag_map(tab, [(990.0, 460.0), (975.0, 460.0)])
  expect tab.value("Dead end 1") == "35"
}

// The leg swings 6 m west of the straight line between its pegs here, to meet its dead end in line.
test "the track is taken hold of where it's drawn" {
  tab = open_tab("/?line=santa_rosa.40.open.600-490-60.600-200-60")
  tab.click("Zoom in")
  drag_map(tab, [(594.0, 400.0), (570.0, 390.0)])
  expect has_peg(tab, 570, 390) and tab.count(css(".buffer")) == 1
}

test "a click on the edge of a buffer stop lays no track, however far the map is zoomed in" {
  tab = open_tab("/?line=santa_rosa.40.open.450-300-60.130-300-60")
  tab.click("Zoom in")
  tab.click("Zoom in")
  click_map(tab, position(tab, ".buffer").x + 6.0, position(tab, ".buffer").y + 6.0)
  expect tab.count(css(".peg")) == 2
}

test "a click on the mine's winding wheel finishes the line" {
  tab = open_tab("/?line={open_zigzag_line}")
  click_map(tab, 811.0, 124.0)
  expect headline(tab) == "Accepted: 2,196 m of track, with 2 zigzags."
}

test "a click in the map's corner sets a peg 30 m from both edges" {
  tab = open_tab("/")
  click_map(tab, 995.0, 575.0)
  expect has_peg(tab, 970, 550) and figures(tab, ".total") == [16_952]
}
