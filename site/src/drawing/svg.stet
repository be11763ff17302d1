// The text of SVG's attributes.
import ../rules/geometry { Point }

pub fn pair(at: Point) -> Text { "{at.x.to_fixed(1)} {at.y.to_fixed(1)}" }

pub fn line(places: [Point]) -> Text {
  if places.is_empty() { "" } else { "M{places.map(pair).join("L")}" }
}

pub fn shape(places: [Point]) -> Text {
  if places.is_empty() { "" } else { "{line(places)}Z" }
}

// These show as dots if the stroke has round caps.
pub fn dots(places: [Point]) -> Text { places.map(at => "M{pair(at)}Z").join("") }

// A transform that puts something at a place, with its x axis pointing in a direction.
pub fn placed(at: Point, direction: Point) -> Text {
  "translate({pair(at)}) rotate({direction.y.atan2(direction.x).to_degrees().to_fixed(1)})"
}
