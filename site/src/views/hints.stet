// What helps someone to choose where the next peg goes.
import ../drawing/svg
import ../rules/geometry { Point, map_width }
import ../rules/guides { guides_for }
import ../rules/survey { Survey }
import ../words

pub view Guides(line: Survey) {
  for i, guide in guides_for(line) key i { <path class="guide" d={svg.dots(guide)}/> }
}

pub view Crosshair(at: Point) {
  <path
    class="crosshair"
    transform="translate({svg.pair(at)})"
    d="M-16 0h9M16 0h-9M0 -16v9M0 16v-9"
  />
}

// The track that a click would lay, and what it would add to the bill.
pub view NextStretch(line: Survey, to: Point) {
  next = with_peg(line, to) else return
  end = next.plan.railhead()
  is_zigzag = next.stubs.size > line.stubs.size

  <path
    class="proposed"
    class.refused={next.verdict.fault() is not none}
    d={svg.line([line.plan.railhead(), end])}
  />
  if is_zigzag and next.stubs.last() is some(stub) {
    <path class="proposed" d={svg.line([stub.switch, stub.buffer()])}/>
  }
  <text class="quote" x={end.x.clamp(70.0, F64(map_width) - 70.0)} y={end.y - 14.0}>
    if is_zigzag { "Zigzag, " }
    {words.dollars_more(next.bill.total - line.bill.total)}
  </text>
}

fn with_peg(line: Survey, at: Point) -> Survey? {
  longer = line.plan.after(:insert(line.plan.pegs.size, at)) catch _ { return none }
  Survey(longer)
}
