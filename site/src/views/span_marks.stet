// What picks out one span, on the map or the side chart.
import ../drawing/svg
import ../rules/profile { Profile }
import ../rules/track { Span }

// It points down at the origin, and stops short of it so as not to hide the track there.
pub view RulingArrow() { <path class="arrow" d="M0 -7l-7 -13h14z"/> }

pub view RulingMark(rails: Profile) {
  ruling = rails.ruling_span() else return

  <g class="ruling-mark">
    <Highlight span={rails.spans[ruling]}><RulingArrow/></Highlight>
  </g>
}

// Its arrow points up, so both show when the ruling span is the one that's pointed at.
pub view ProbeMark(span: Span) {
  <g class="probe-mark">
    <Highlight span={span}><path class="arrow" d="M0 7l-7 13h14z"/></Highlight>
  </g>
}

// The children are drawn at the span's middle.
view Highlight(span: Span, children: view()) {
  <path class="span" d={svg.line([span.from.at, span.to.at])}/>
  <g transform="translate({svg.pair(span.from.at.mix(span.to.at, 0.5))})">children()</g>
}
