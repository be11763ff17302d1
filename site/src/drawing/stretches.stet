// Divides a line into stretches that are each drawn as one shape, such as a cutting or a viaduct.
import ../rules/earthworks { Work, work_at }
import ../rules/geometry { Point }
import ../rules/profile { Profile }
import ../rules/track { Section }

// A post, with its measurements in meters.
pub data Mark {
  at: Point,
  ground: F64,
  rails: F64,
  // The length of all the track before it.
  along: F64,
  // How far it is from the station, if each leg is straightened and folded back over the last.
  across: F64,
}

pub data Stretch { section: Section, work: Work, marks: List<Mark> }

pub fn Stretch.places(self) -> List<Point> { @marks.map(mark => mark.at) }

pub fn stretches_of(profile: Profile) -> List<Stretch> {
  var stretches = List<Stretch>()
  var along = 0, across = 0, end_of_leg = 0
  for i, span in profile.spans {
    // A leg sets off from the switch, and not from the buffer stop.
    if span.section is :leg(_) { across = end_of_leg }

    work = work_at(profile.depth(i))
    if not (stretches.last() is some(last) and last.section == span.section and last.work == work) {
      first = mark_at(span.from, profile.heights[i], along, across)
      stretches.push(Stretch { section: span.section, work, marks: [first] })
    }

    along += span.length
    across += direction_of(span.section) * span.length
    if span.section is :leg(_) { end_of_leg = across }
    stretches[stretches.size - 1].marks.push(
      mark_at(span.to, profile.heights[i + 1], along, across)
    )
  }

  stretches
}

fn direction_of(section: Section) -> Int {
  match section {
    :leg(number) | :stub(number) => if number % 2 == 1 { 1 } else { -1 }
  }
}

fn mark_at(post: track.Post, height: Int, along: Int, across: Int) -> Mark {
  Mark {
    at: post.at,
    ground: F64(post.ground) / 1000.0,
    rails: F64(height) / 1000.0,
    along: F64(along),
    across: F64(across),
  }
}

// The ground that a cutting or an embankment covers, which widens as it gets deeper.
pub fn Stretch.footprint(self) -> List<Point> {
  var left = List<Point>(), right = List<Point>()
  for i, mark in @marks {
    ahead = geometry.heading(@marks[max(i - 1, 0)].at, @marks[min(i + 1, @marks.size - 1)].at)
    spread = if @work == :cutting {
      mark.ground - mark.rails
    } else {
      1.5 * (mark.rails - mark.ground)
    }

    offset = ahead.perpendicular() * (2.5 + max(spread, 0.0))
    left.push(mark.at + offset)
    right.push(mark.at - offset)
  }

  left + right.reversed()
}
