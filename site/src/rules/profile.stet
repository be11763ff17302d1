// The height of the rails along a line. Nothing but `fit` can make a Profile, so no part of the
// page can hold track that's too steep.
import ./geometry { distance }
import ./track { Curve, Gradient, Span, allowances_of, curve_at, fall_of, is_in_reach, rise_of }

// Span i runs from heights[i] to heights[i + 1].
pub type Profile {
  pub readonly gradient: Gradient,
  pub readonly is_eased: Bool,
  pub readonly spans: List<Span>,
  pub readonly heights: List<Int>,
}
  claim @heights.size == @spans.size + 1
  // No track exceeds the posted gradient, uphill or down.
  claim every i in 0..@spans.size {
    (@heights[i + 1] - @heights[i]).abs() <= @gradient * @spans[i].length
  }
  // With easing, a span climbs by no more than its drag leaves of that gradient, if it leaves any.
  claim if @is_eased {
    every i in 0..@spans.size {
      @heights[i + 1] - @heights[i] <= max(@gradient - curve_at(@spans, i), 0) * @spans[i].length
    }
  }
  // A train that stands in a dead end can't roll away.
  claim every i in 0..@spans.size {
    if @spans[i].section is :stub(_) { @heights[i + 1] == @heights[i] }
  }

// Nobody would find any track too steep with a ruler on the map. The two micrometers are for
// rounding.
pub proof fn keeps_the_gradient_on_the_map(rails: Profile, i: Int) {
  require 0 <= i < rails.spans.size

  spec rise = (rails.heights[i + 1] - rails.heights[i]).abs()
  spec run = distance(rails.spans[i].from.at, rails.spans[i].to.at)
  claim F64(rise) <= F64(rails.gradient) * (run + 2e-6)
}

// Lays rails from the height `start`, ending each span as near to its wish as the gradient lets it.
// If there's a goal and enough track to get there, the rails end exactly at it.
pub fn fit(
  spans: [Span],
  gradient: Gradient,
  start: Int,
  goal: Int?,
  wishes: [Int],
  is_eased: Bool = false,
) -> Profile {
  require wishes.size == spans.size
  claim result.gradient == gradient and result.is_eased == is_eased
  claim identical(result.spans[..], spans)
  claim result.heights[0] == start
  claim if goal is some(top) {
    (result.end_height() == top)
      == is_in_reach(allowances_of(spans, gradient, is_eased), top - start)
  }

  allowances = allowances_of(spans, gradient, is_eased)
  var heights: List<Int> = [start]
  var rise_left = allowances.sum(rise_of), fall_left = allowances.sum(fall_of)
  for i, allowance in allowances {
    invariant rise_left == allowances[i..].sum(rise_of)
      and fall_left == allowances[i..].sum(fall_of)
    invariant heights[i] - start <= allowances.sum(rise_of) - rise_left
    invariant start - heights[i] <= allowances.sum(fall_of) - fall_left

    // A goal that was within reach at the start stays within reach.
    invariant if goal is some(top) and is_in_reach(allowances, top - start) {
      -fall_left <= top - heights[i] <= rise_left
    }

    rise_left -= allowance.rise
    fall_left -= allowance.fall
    var wish = wishes[i]
    if goal is some(top) { wish = wish.clamp(top - rise_left, top + fall_left) }
    heights.push(wish.clamp(heights[i] - allowance.fall, heights[i] + allowance.rise))
  }

  Profile { gradient, is_eased, spans, heights }
}

pub fn Profile.end_height(self) -> Int { @heights[@spans.size] }

pub fn Profile.length(self) -> Int { @spans.sum(span => Int(span.length)) }

// The length of all the track before a span.
pub fn Profile.start_of(self, i: Int) -> Int { @spans[..i].sum(span => Int(span.length)) }

// The span that this many meters of track lead into, if the line is that long.
pub fn Profile.span_at(self, along: Size) -> Int? {
  var end = 0
  for i, span in @spans {
    end += span.length
    if along < end { return i }
  }

  none
}

// How far a span's rails are below the ground, on average. It's negative if they're above it.
pub fn Profile.depth(self, i: Int) -> Int {
  (@spans[i].from.ground + @spans[i].to.ground - @heights[i] - @heights[i + 1]) / 2
}

// How steeply a span climbs, rounded up to a whole millimeter a meter. It's negative downhill.
pub fn Profile.climb(self, i: Int) -> Int {
  spec rise = @heights[i + 1] - @heights[i]
  claim (result - 1) * @spans[i].length < rise <= result * @spans[i].length

  (@heights[i + 1] - @heights[i]).ceil_div(@spans[i].length)
}

pub fn Profile.curve(self, i: Int) -> Curve { curve_at(@spans, i) }

// How hard the engine works on a span, as the climb that would be as hard on straight track.
pub fn Profile.effort(self, i: Int) -> Int {
  spec rise = @heights[i + 1] - @heights[i]
  spec drag = curve_at(@spans, i)
  claim (result - drag - 1) * @spans[i].length < rise <= (result - drag) * @spans[i].length

  @climb(i) + @curve(i)
}

// The span on which the engine works hardest. Of several that tie, it's the first from the station.
pub fn Profile.ruling_span(self) -> Int? {
  claim (result is none) == @spans.is_empty()
  claim if result is some(ruling) {
    0 <= ruling < @spans.size
      and (every i in 0..@spans.size { @effort(i) <= @effort(ruling) })
      and every i in 0..ruling { @effort(i) < @effort(ruling) }
  }

  if @spans.is_empty() { return none }
  var ruling = 0, greatest = @effort(0)
  for i in 1..@spans.size {
    invariant 0 <= ruling < i and greatest == @effort(ruling)

    effort = @effort(i)
    if effort > greatest { (ruling, greatest) = (i, effort) }
  }

  ruling
}

// The greatest effort on the line, or zero if that's less.
pub fn Profile.ruling_gradient(self) -> Int {
  claim 0 <= result <= @gradient + track.sharpest_curve
  claim every i in 0..@spans.size { @effort(i) <= result }
  claim result == 0 or any i in 0..@spans.size { @effort(i) == result }

  ruling = @ruling_span() else return 0
  max(@effort(ruling), 0)
}
