import ../reading { numbers_in }
import ../rules/mountains { Mountain }

test "each label stands on ground of its own altitude" {
  land = each(Mountain.all).terrain()
  labels = relief_of(land).labels
  expect labels.size >= 12
  for label in labels {
    place = numbers_in(label.transform)
    expect land.altitude(point(place[0], place[1])).is_near(F64(label.altitude), 0.5)
  }
}
