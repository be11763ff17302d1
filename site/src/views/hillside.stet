// One leg and its dead ends, seen from the side. Here x is a Mark's `across`, and y is minus the
// altitude.
import ../drawing/stretches { Mark, Stretch }
import ../drawing/svg
import ../rules/geometry { Point, point }
import ./landmarks { Headframe, StationHouse }

pub view Hillside(pieces: List<Stretch>, leg: Int, is_current: Bool) {
  live nearby = pieces.filter(
    piece => piece.section == :leg(leg)
      or piece.section == :stub(leg - 1)
      or piece.section == :stub(leg)
  )

  <g class="hillside" class.current={is_current}>
    <g class="scenery">
      <path class="soil" d={svg.shape(skyline(@nearby))}/>
      for i, piece in @nearby key i { <Works piece={piece}/> }
      <Ends pieces={pieces} leg={leg}/>
    </g>
    <path class="rail" d={@nearby.map(piece => svg.line(piece.marks.map(on_rails))).join("")}/>
  </g>
}

fn on_rails(mark: Mark) -> Point { point(mark.across, -mark.rails) }
fn on_ground(mark: Mark) -> Point { point(mark.across, -mark.ground) }

// The ground wasn't surveyed past the ends of the track, so it's drawn level from there.
fn skyline(pieces: [Stretch]) -> List<Point> {
  var surface = pieces.flat_map(piece => piece.marks.map(on_ground))
  surface.sort_with((a, b) => a.x < b.x)
  (left, right) = (surface[0] - point(400.0, 0.0), surface[surface.size - 1] + point(400.0, 0.0))
  [left + point(0.0, 400.0), left] + surface + [right, right + point(0.0, 400.0)]
}

view Works(piece: Stretch) {
  rails = piece.marks.map(on_rails)

  match piece.work {
    :viaduct => <path class="trestle viaduct" d={trestle(piece.marks)}/>
    :tunnel => <path
      class="bore"
      d={svg.shape(rails + rails.map(at => at - point(0.0, 10.5)).reversed())}
    />
    else => {
      <path
        class="earth {piece.work.name}"
        d={svg.shape(rails + piece.marks.map(on_ground).reversed())}
      />
      for i, mark in piece.marks[1..] key i { <Wildlife mark={mark}/> }
    }
  }
}

// A pier at each post, with crossed braces between them for as far down as both go.
fn trestle(marks: [Mark]) -> Text {
  var path = marks.map(mark => svg.line([on_rails(mark), on_ground(mark)])).join("")
  tier = point(0.0, 5.0)
  for i in 1..marks.size {
    var left = on_rails(marks[i - 1]), right = on_rails(marks[i])
    while left.y + tier.y < min(on_ground(marks[i - 1]).y, on_ground(marks[i]).y) {
      path.add(svg.line([left, right + tier, left + tier, right]))
      (left, right) = (left + tier, right + tier)
    }
  }

  path
}

// The last digits of the ground's height serve as a random number that never changes.
view Wildlife(mark: Mark) {
  transform = "translate({svg.pair(on_ground(mark))})"

  match (mark.ground * 1000.0).to_int_clamped() % 24 {
    0..=3 => <path
      class="cactus"
      transform={transform}
      d="M0 0v-6.5M0 -2.2h-1.8v-2.4M0 -3.2h1.8v-2.2"
    />
    4 => <path
      class="llama"
      transform={transform}
      d="M-2 8v-3l-.6 -.7h3.7v-3l.3 .7h.5l.9 .7v.4h-.8v4.9h-.6l-.2 -1.8h-2.3l-.3 1.8z"
    />
    5..=12 => <path
      class="tuft"
      transform={transform}
      d="M0 5l-1 -1.3M0 5v-1.8M0 5l1 -1.3M4 10l-1 -1.3M4 10v-1.8M4 10l1 -1.3"
    />
    else => {}
  }
}

// Each end of a leg has a buffer stop, the station or the mine.
view Ends(pieces: [Stretch], leg: Int) {
  for number in [leg - 1, leg] {
    if pieces.last_where(piece => piece.section == :stub(number)) is some(stub) {
      <BufferStop stub={stub}/>
    } else if number == 0 {
      <g transform="translate({svg.pair(on_rails(pieces[0].marks[0]))}) scale(0.6) translate(-20 0)">
        <StationHouse/>
      </g>
    } else {
      <g transform="{at_end_of(pieces[pieces.size - 1])} scale(0.6) translate(20 0)">
        <Headframe/>
      </g>
    }
  }
}

view BufferStop(stub: Stretch) {
  last = stub.marks[stub.marks.size - 1]
  drop = max(last.rails - last.ground, 0.0)

  <g transform={at_end_of(stub)}>
    <path class="earth embankment" d="M-0.2 0H4l{drop} {drop}H-0.2z"/>
    <path class="buffer-stop" d="M0 0v-4h1.2l2.8 4z"/>
  </g>
}

// Its x axis points onward, past the end of the track.
fn at_end_of(piece: Stretch) -> Text {
  last = piece.marks[piece.marks.size - 1]
  "translate({svg.pair(on_rails(last))}) scale({(last.across - piece.marks[0].across).sign()} 1)"
}
