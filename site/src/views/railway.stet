// The line as it's drawn on the map.
import ../drawing/stretches { stretches_of }
import ../drawing/svg
import ../rules/alignment { Stub }
import ../rules/picking { handle_of }
import ../rules/survey { Survey }

pub view Railway(line: Survey, selected: Int?) {
  live pieces = stretches_of(line.rails)

  for i, piece in @pieces key i {
    match piece.work {
      :cutting | :embankment => <path
        class="earthwork {piece.work.name}"
        d={svg.shape(piece.footprint())}
      />
      else => <path class="structure {piece.work.name}" d={svg.line(piece.places())}/>
    }
  }
  for i, piece in @pieces key i {
    if piece.work == :tunnel { continue }
    path = svg.line(piece.places())
    <path class="track" d={path}/>
    <path
      class="sleepers"
      class.level={piece.section is :stub(_)}
      d={path}
      stroke-dashoffset={piece.marks[0].along}
    />
  }
  for i, stub in line.stubs key i { <BufferStop stub={stub} number={i + 1}/> }
  for i, peg in line.plan.pegs key i {
    <circle class="peg" class.selected={selected == i} cx={peg.x} cy={peg.y} r="4.5"/>
  }
  if line.verdict.fault() is some(at) { <circle class="fault" cx={at.x} cy={at.y} r="20"/> }
}

view BufferStop(stub: Stub, number: Int) {
  <g class="buffer" transform="translate({svg.pair(handle_of(stub))})">
    <rect x="-7" y="-7" width="14" height="14" rx="3"/>
    <text>{number}</text>
  </g>
}
