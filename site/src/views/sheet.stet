// The map that people draw on.
import extra/zoomable/buttons
import ../state/camera
import ../state/desk
import ../state/keyboard
import ../state/pointer
import ../state/probe
import ../state/ride
import ../state/selection
import ./hints { Crosshair, Guides, NextStretch }
import ./landmarks { Landmarks }
import ./landscape { Landscape }
import ./map_train { MapTrain }
import ./railway { Railway }
import ./span_marks { ProbeMark, RulingMark }

live cursor: Literal = match pointer.aim {
  some((:peg(_) | :buffer(_) | :track(_), _)) => "grab"
  _ if desk.current.is_joined => "default"
  some((:mine, _)) => "pointer"
  else => "crosshair"
}

pub view MapSheet() {
  <div class="sheet">
    // The contours have a picture of their own, so that they aren't painted again at each change.
    <svg class="backdrop" viewBox={camera.view_box} aria-hidden="true">
      <Landscape mountain={desk.mountain}/>
    </svg>
    <svg
      id="map"
      viewBox={camera.view_box}
      role="application"
      aria-label="Contour map"
      tabindex="0"
      style.cursor={@cursor}
      on.keydown={keyboard.press_on_map(event)}
      on.blur={keyboard.hide_crosshair()}
      on.pointerdown={
        keyboard.hide_crosshair()
        pointer.down(event)
      }
      on.pointermove={pointer.move(event)}
      on.pointerup={pointer.up(event)}
      on.wheel={camera.turn_wheel(event)}
      on.pointerleave={pointer.leave()}
      on.pointercancel={pointer.cancel(event)}
    >
      <Guides line={desk.line}/>
      <Railway line={desk.line} selected={selection.peg}/>
      <Landmarks mountain={desk.mountain}/>
      <RulingMark rails={desk.line.rails}/>
      if probe.span is some(i) { <ProbeMark span={desk.line.rails.spans[i]}/> }
      if keyboard.crosshair is some(at) { <Crosshair at={at}/> }
      if ride.snapshot is some(now) { <MapTrain now={now} engine={desk.mountain.engine}/> }
      if (pointer.aim else keyboard.aim) is some((:ground, at)) and not desk.current.is_joined {
        <NextStretch line={desk.line} to={at}/>
      }
    </svg>
    <buttons.Buttons
      can_zoom_in={camera.can_zoom_in}
      can_zoom_out={camera.is_zoomed}
      on.zoom={camera.zoom_by(value)}
    />
  </div>
}
