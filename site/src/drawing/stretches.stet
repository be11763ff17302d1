// Divides a line into stretches that are each drawn as one shape, such as a cutting or a viaduct.
import ../rules/earthworks { Work, work_at }
import ../rules/geometry { Point }
import ../rules/profile { Profile }
import ../rules/track { Section }

// A post, with the length of track before it and the altitudes of its ground and rails, in meters.
pub data Mark { at: Point, along: F64, ground: F64, rails: F64 }

pub data Stretch { section: Section, work: Work, marks: List<Mark> }

pub fn Stretch.places(self) -> List<Point> { @marks.map(mark => mark.at) }

pub fn stretches_of(profile: Profile) -> List<Stretch> {
  var stretches = List<Stretch>()
  var along = 0
  for i, span in profile.spans {
    work = work_at(profile.depth(i))
    if not (stretches.last() is some(last) and last.section == span.section and last.work == work) {
      first = mark_at(span.from, along, profile.heights[i])
      stretches.push(Stretch { section: span.section, work, marks: [first] })
    }

    along += span.length
    stretches[stretches.size - 1].marks.push(mark_at(span.to, along, profile.heights[i + 1]))
  }

  stretches
}

fn mark_at(post: track.Post, along: Int, height: Int) -> Mark {
  Mark {
    at: post.at,
    along: F64(along),
    ground: F64(post.ground) / 1000.0,
    rails: F64(height) / 1000.0,
  }
}

// The ground that a cutting or an embankment covers, which widens as it gets deeper.
pub fn Stretch.footprint(self) -> List<Point> {
  var left = List<Point>(), right = List<Point>()
  for i, mark in @marks {
    ahead = geometry.heading(@marks[max(i - 1, 0)].at, @marks[min(i + 1, @marks.size - 1)].at)
    spread = if @work == :cutting {
      mark.ground - mark.rails
    } else {
      1.5 * (mark.rails - mark.ground)
    }

    offset = ahead.perpendicular() * (2.5 + max(spread, 0.0))
    left.push(mark.at + offset)
    right.push(mark.at - offset)
  }

  left + right.reversed()
}
