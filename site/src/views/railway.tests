import test_tabs { css, open_tab }
import ../acting { click_map }
import ../reading { places_in }

test "a cutting widens from the track's bed as it deepens, and then becomes a tunnel"
    with test_tabs {
  tab = open_tab("/")
  click_map(tab, 130.0, 290.0)
  expect tab.count(css("#map .embankment")) == 0

  // At about 12 m deep, each side is that far beyond the bed, which is 5 m wide.
  edge = places_in(tab, "#map .cutting")
  portal = edge[edge.size / 2]
  expect (edge[0].x - 130.0).abs() == 2.5 and (portal.x - 130.0).abs().is_near(14.5, 1.0)
  expect places_in(tab, "#map .tunnel")[0].y == portal.y
}
