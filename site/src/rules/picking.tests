import random
import ./geometry { step_at }
import ./mountains { Mountain }
import ./samples { winding }

// The meters that a pointer may miss by, from a large screen that's zoomed in to a small phone.
const radii = [1.0, 3.5, 14.0, 50.0]

fn gap_to(at: Point, span: Span) -> F64 { distance_to_line(at, span.from.at, span.to.at) }

fn around(center: Point, meters: F64) -> List<Point> {
  List.filled_by(8, i => center + step_at(F64(45 * i)) * meters)
}

// The sizes here are those in railway.css.
test "nothing that's drawn of a line is taken for the ground, at any zoom" (seed: Int) {
  set_time_limit(120s)
  line = Survey(winding(seed))
  for radius in radii {
    for span in line.rails.spans {
      for at in around(span.from.at.mix(span.to.at, 0.5), 2.0) {
        expect target_at(line, at, radius) is not :ground
      }
    }

    rims = line.plan.pegs.flat_map(peg => around(peg.place(), 9.25))
      + line.stubs.flat_map(stub => around(handle_of(stub), 10.9))
    for at in rims { expect target_at(line, at, radius) is :peg(_) | :buffer(_) }
  }
}

test "a new peg goes in the leg that was pointed at, between the pegs on either side" (seed: Int) {
  line = Survey(winding(seed))
  corners = line.plan.corners()
  for span in line.rails.spans {
    at = span.from.at.mix(span.to.at, 0.5)
    :track(peg) = target_at(line, at, 14.0) else continue
    leg = 1 + line.stubs.count(stub => stub.peg < peg)
    expect line.rails.spans.any(other => other.section == :leg(leg) and gap_to(at, other) < 1e-6)
    expect distance_to_line(at, corners[peg], corners[peg + 1]) < 20.0
  }
}

test "ground that's clear of the line is free for the next peg" (seed: Int) {
  line = Survey(winding(seed))
  var rng = random.new(seed)
  for span in line.rails.spans {
    at = span.to.at + point(rng.float() - 0.5, rng.float() - 0.5) * 100.0
    is_clear = line.rails.spans.all(other => gap_to(at, other) > 9.0)
      and line.plan.pegs.all(peg => distance(at, peg.place()) > 14.0)
      and line.stubs.all(stub => distance(at, handle_of(stub)) > 14.0)
      and distance(at, line.plan.mountain.mine()) > 50.0
    if is_clear { expect target_at(line, at, 14.0) == :ground }
  }
}

test "all of the mine's buildings are the mine" {
  line = Survey(Plan { mountain: each(Mountain.all) })

  // The outermost points of a Headframe, from the mine's dot.
  for (x, y) in [(-18, -7), (-15, -36), (-9, -42), (-3, -36), (16, -26), (27, -18), (25, -7)] {
    expect target_at(line, line.plan.mountain.mine() + point(F64(x), F64(y)), 1.0) == :mine
  }
}
