// What picks out one span, on the map or the side chart.
import ../drawing/svg
import ../rules/profile { Profile }

// It points down at the origin, and stops short of it so as not to hide the track there.
pub view RulingArrow() { <path class="arrow" d="M0 -7l-7 -13h14z"/> }

pub view RulingMark(rails: Profile) {
  ruling = rails.ruling_span() else return
  span = rails.spans[ruling]

  <g class="ruling-mark">
    <path class="span" d={svg.line([span.from.at, span.to.at])}/>
    <g transform="translate({svg.pair(span.from.at.mix(span.to.at, 0.5))})"><RulingArrow/></g>
  </g>
}
