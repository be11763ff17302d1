// A dialog or a toast is gone after the first half of a double click, so the second would land on
// the map or a slider. This covers the place of any click on its children for a moment.
pub view DoubleClickShield(children: view()) {
  var clicked: (F64, F64)? = none

  action cover(x: F64, y: F64) {
    restart if running

    @clicked = (x, y)

    // Drawing a long line mustn't use up the time.
    _ = await Window.next_frame()
    await sleep(500ms)
    @clicked = none
  }

  // The click that closes a dialog isn't heard out here, but the pointer's release is.
  <div class="shielded" on.pointerup={cover(event.client_x, event.client_y)}>children()</div>
  if @clicked is some((x, y)) {
    <div
      class="shield"
      role="presentation"
      style.left="{x}px"
      style.top="{y}px"
      on.mousedown.prevent={}
      on.touchstart.prevent={}
    ></div>
  }
}
