// The whole line straightened out and seen from the side, with the ground that it goes through.
import ../drawing/chart { Chart, chart_of }
import ../drawing/stretches { Stretch, stretches_of }
import ../drawing/svg
import ../rules/geometry { point }
import ../rules/profile { Profile }
import ../rules/survey { Survey }
import ../state/probe
import ../words
import ./span_marks { RulingArrow }

pub view LongSection(line: Survey) {
  live scales = chart_of(line)
  live pieces = stretches_of(line.rails)
  live reading = probe.span.map(i => words.span_reading(line.rails, i))

  <div class="long-section">
    <svg
      class="chart"
      role="slider"
      aria-label="The heights of the rails and the ground along the line"
      aria-valuemin="0"
      aria-valuemax={line.rails.length()}
      aria-valuenow={line.rails.start_of(probe.span else 0)}
      aria-valuetext={@reading else "No span is chosen"}
      tabindex="0"
      on.focus={probe.take_focus()}
      on.blur={probe.let_go()}
      on.keydown={probe.press(event)}
      on.pointerdown={probe.follow(event)}
      on.pointermove={probe.follow(event)}
      on.pointerleave={probe.leave(event)}
      on.pointercancel={probe.let_go()}
    >
      <Axes scales={@scales}/>
      // In here, x is meters along the track and y is minus the altitude.
      <svg
        viewBox="0 {-@scales.high} {@scales.length} {@scales.high - @scales.low}"
        preserveAspectRatio="none"
      >
        <Ground pieces={@pieces} bottom={F64(@scales.low)}/>
        for i, piece in @pieces key i { <Works piece={piece}/> }
        <StillToClimb line={line} scales={@scales}/>
      </svg>
      mine = @scales.percent_down(F64(line.mine_height) / 1000.0)
      // The readout needs the room that the captions take.
      if probe.span is some(i) {
        across = @scales.percent_across(middle_of(line.rails, i))
        <line class="probe" x1="{across}%" x2="{across}%" y2="100%"/>
      } else {
        <text class="caption" x="6" y="6">"The line from the side"</text>
        <text class="goal" x="100%" y="{mine}%" dx="-8" dy="-6">"Mine"</text>
      }
      <circle cx="100%" cy="{mine}%" r="4.5"/>
      <Ruling rails={line.rails} scales={@scales}/>
    </svg>
    if @reading is some(reading) { <p class="readout">{reading}</p> }
  </div>
}

// In meters along the track.
fn middle_of(rails: Profile, span: Int) -> F64 {
  F64(rails.start_of(span)) + F64(rails.spans[span].length) / 2.0
}

view Ruling(rails: Profile, scales: Chart) {
  span = rails.ruling_span() else return
  along = middle_of(rails, span)
  altitude = F64(rails.heights[span] + rails.heights[span + 1]) / 2000.0

  <svg class="ruling-mark" x="{scales.percent_across(along)}%" y="{scales.percent_down(altitude)}%">
    <g transform="translate(0 5)"><RulingArrow/></g>
  </svg>
}

view Axes(scales: Chart) {
  for altitude in scales.altitude_ticks() {
    down = scales.percent_down(F64(altitude))
    <line x2="100%" y1="{down}%" y2="{down}%"/>
    <text class="altitude" x="-6" y="{down}%">{altitude.with_commas()}</text>
  }
  for along in scales.distance_ticks() {
    <text class="distance" x="{scales.percent_across(F64(along))}%" y="100%" dy="14">
      {words.meters(along)}
    </text>
  }
}

view Ground(pieces: [Stretch], bottom: F64) {
  surface = pieces.flat_map(piece => piece.marks.map(mark => point(mark.along, -mark.ground)))
  end = surface.last() else return

  <path class="ground" d={svg.shape(surface + [point(end.x, -bottom), point(0.0, -bottom)])}/>
}

view Works(piece: Stretch) {
  rails = piece.marks.map(mark => point(mark.along, -mark.rails))
  ground = piece.marks.map(mark => point(mark.along, -mark.ground))

  <path class="work {piece.work.name}" d={svg.shape(rails + ground.reversed())}/>
  <path class="grade" class.level={piece.section is :stub(_)} d={svg.line(rails)}/>
}

view StillToClimb(line: Survey, scales: Chart) {
  if line.rails.end_height() >= line.mine_height { return }

  railhead = point(F64(line.rails.length()), -F64(line.rails.end_height()) / 1000.0)

  <path
    class="grade to-come"
    d={svg.line([railhead, point(F64(scales.length), -F64(line.mine_height) / 1000.0)])}
  />
}
