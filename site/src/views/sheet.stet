// The map that people draw on.
import ../rules/geometry { map_height, map_width }
import ../state/desk
import ../state/pointer
import ./landmarks { Landmarks }
import ./landscape { Landscape }
import ./railway { Railway }

pub view MapSheet() {
  <div class="sheet">
    // The contours have a picture of their own, so that they aren't painted again at each change.
    <svg class="backdrop" viewBox="0 0 {map_width} {map_height}" aria-hidden="true">
      <Landscape mountain={desk.mountain}/>
    </svg>
    <svg
      id="map"
      viewBox="0 0 {map_width} {map_height}"
      role="application"
      aria-label="Contour map"
      tabindex="0"
      on.pointerdown={pointer.down(event)}
      on.pointermove={pointer.move(event)}
      on.pointerup={pointer.up(event)}
      on.pointercancel={pointer.cancel(event)}
    >
      <Railway line={desk.line} selected={desk.selected}/>
      <Landmarks mountain={desk.mountain}/>
    </svg>
  </div>
}
