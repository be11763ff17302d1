// The pieces that a line is measured in. Lengths are whole meters and heights are whole
// millimeters, so the rules about them are exact.
import ./geometry { Point, degrees_turned, distance, whole_meters }

// A line is leg 1, stub 1, leg 2, stub 2 and so on, and ends with a leg. A stub is the dead end in
// which the train reverses.
pub type Section = leg(Int) | stub(Int)

pub fn Section.title(self) -> Text {
  match self {
    :leg(number) => "Leg {number}"
    :stub(number) => "Dead end {number}"
  }
}

pub const longest_span = 10

pub type SpanLength = Int where 1 <= it <= longest_span

// A span's length is rounded down, so on the map it reaches up to a meter further. Two spans that
// point at each other can close this much of the gap between their starts, and no more.
pub const reach_of_two_spans = 2.0 * F64(longest_span + 1)

// A place where the height of the ground was taken.
pub data Post { at: Point, ground: Int }

// The straight track between two posts.
pub type Span {
  pub readonly section: Section,
  pub readonly length: SpanLength,
  pub readonly from: Post,
  pub readonly to: Post,
}
  // Its length is the one on the map, rounded down, so it's never steeper than it's reckoned to be.
  claim F64(@length) - 1e-6 <= distance(@from.at, @to.at) < F64(@length) + 1.0

pub fn Span.new(section: Section, from: Post, to: Post) -> Span {
  claim result.length == whole_meters(from.at, to.at)

  Span { section, length: whole_meters(from.at, to.at), from, to }
}

pub const sharpest_curve = 60

// In degrees. Each drags on a train like one more millimeter a meter of climb, so this is also the
// span's drag.
pub type Curve = Int where 0 <= it <= sharpest_curve

// How far span i turns into the next span of its leg.
pub fn curve_at(spans: [Span], i: Int) -> Curve {
  // Dead ends have none, and nor does the last span of a leg.
  claim if spans[i].section is :stub(_) or spans.get(i + 1)?.section != spans[i].section {
    result == 0
  }

  span = spans[i]
  next = spans.get(i + 1) else return 0
  if span.section is :stub(_) or next.section != span.section { return 0 }
  degrees_turned(span.to.at - span.from.at, next.to.at - next.from.at).clamp(0, sharpest_curve)
}

pub const gentlest_gradient = 20
pub const steepest_gradient = 60

// Millimeters of rise for each meter of track, so 40 is 4%.
pub type Gradient = Int where gentlest_gradient <= it <= steepest_gradient

// The most that the rails may rise along a span, and the most that they may fall.
pub data Allowance { rise: Size, fall: Size }

// Easing takes a span's drag off the gradient by which it may climb, but not by which it may fall.
pub fn allowances_of(spans: [Span], gradient: Gradient, is_eased: Bool) -> List<Allowance> {
  claim result.sum(rise_of) == most_rise(spans, gradient, is_eased)
  claim result.sum(fall_of) == most_fall(spans, gradient)

  List.filled_by(spans.size, i => {
    run = if spans[i].section is :stub(_) { 0 } else { Int(spans[i].length) }
    drag = if is_eased { Int(curve_at(spans, i)) } else { 0 }
    Allowance { rise: max(gradient - drag, 0) * run, fall: gradient * run }
  })
}

// The most that the rails may rise along all of these spans. It's worded apart from the code, so
// that a slip in either is noticed.
pub spec fn most_rise(spans: [Span], gradient: Gradient, is_eased: Bool) -> Int {
  range_list(0, spans.size).sum(i => most_rise_along(spans, i, gradient, is_eased))
}

spec fn most_rise_along(spans: [Span], i: Int, gradient: Gradient, is_eased: Bool) -> Int {
  span = spans.get(i) else return 0
  if span.section is :stub(_) { return 0 }
  if not is_eased { return gradient * span.length }
  drag = curve_at(spans, i)
  if drag >= gradient { 0 } else { (gradient - drag) * span.length }
}

pub spec fn most_fall(spans: [Span], gradient: Gradient) -> Int {
  spans.sum(span => if span.section is :leg(_) { gradient * span.length } else { 0 })
}

pub fn rise_of(allowance: Allowance) -> Int { allowance.rise }
pub fn fall_of(allowance: Allowance) -> Int { allowance.fall }

pub spec fn is_in_reach(allowances: [Allowance], change: Int) -> Bool {
  -allowances.sum(fall_of) <= change <= allowances.sum(rise_of)
}

// By how much this change of height is out of reach. It's zero or less if the rails can make it.
pub fn shortfall(allowances: [Allowance], change: Int) -> Int {
  claim (result <= 0) == is_in_reach(allowances, change)

  max(change - allowances.sum(rise_of), -change - allowances.sum(fall_of))
}

// How many meters of track these spans have in one section.
pub spec fn length_in(spans: [Span], section: Section) -> Int {
  spans.sum(span => if span.section == section { Int(span.length) } else { 0 })
}

pub const shortest_stub = 30
pub const longest_stub = 200

// From the switch to the buffer stop.
pub type StubLength = Int where shortest_stub <= it <= longest_stub
