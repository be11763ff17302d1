// Which part of the map is in view.
import extra/gestures { Motion }
import extra/zoomable/zoom { Extent, Zoom }
import ../rules/geometry { Point, map_height, map_width, point }

const closest = 4.0
const whole = point(F64(map_width), F64(map_height))

var lens = Zoom.new()

live size = whole / @lens.scale
live corner = whole.times(point(@lens.x, @lens.y)) - @size / 2.0

pub live view_box = "{@corner.x} {@corner.y} {@size.x} {@size.y}"
pub live is_zoomed = @lens.scale > 1.0
pub live can_zoom_in = @lens.scale < closest

pub fn meters_a_pixel(event: PointerEvent) -> F64 { @size.x / event.width }

pub fn place_of(event: PointerEvent) -> Point {
  @corner + point(event.x, event.y) * meters_a_pixel(event)
}

// The motion is in a frame of this width and height.
pub fn follow(motion: Motion, width: F64, height: F64) {
  @lens.follow(motion, Extent(width, width), Extent(height, height), closest)
}

pub fn zoom_by(factor: F64) {
  follow(Motion { x: whole.x / 2.0, y: whole.y / 2.0, scale: factor }, whole.x, whole.y)
}

// The wheel by itself is left to scroll the page.
pub fn turn_wheel(event: PointerEvent) {
  if not (event.ctrl or event.meta) { return }
  event.prevent_default()
  follow(gestures.wheel(event), event.width, event.height)
}

pub fn center_on(at: Point) {
  shift = (@corner + @size / 2.0 - at) * @lens.scale
  follow(Motion { x: 0.0, y: 0.0, dx: shift.x, dy: shift.y }, whole.x, whole.y)
}

pub fn show_all() { @lens = Zoom.new() }
