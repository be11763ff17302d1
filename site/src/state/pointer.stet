// What the pointer does on the map.
import ../rules/geometry { distance, map_width, point }
import ./desk

const mine_radius = 30.0

pub fn click(event: PointerEvent) {
  at = point(event.x, event.y) * (F64(map_width) / event.width)
  if desk.current.is_joined { return }
  if distance(at, desk.mountain.mine()) <= mine_radius {
    desk.make(:set_joined(true))
  } else {
    desk.make(:insert(desk.current.pegs.size, at))
  }
}
