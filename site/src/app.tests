import test_tabs { open_tab }
import ./reading { places_in }

with test_tabs

test "each mountain's contours run where its ground is at their altitude" {
  tab = open_tab("/")
  for (choice, altitude) in [(Mountain.santa_rosa, 2450), (:infiernillo, 3335), (:nevado, 4700)] {
    tab.click(choice.title)
    contour = places_in(tab, "[data-altitude='{altitude}']")
      .filter(at => 0.0 <= at.x <= 1000.0 and 0.0 <= at.y <= 580.0)
    expect contour.size > 100
    expect contour.all(at => choice.terrain().altitude(at).is_near(F64(altitude), 0.5))
  }
}
