// What the pointer does on the map.
import extra/gestures
import ../rules/geometry { Point, distance }
import ../rules/picking { Target, is_at_mine, target_at }
import ./camera { meters_a_pixel, place_of }
import ./desk
import ./dragging { Drag }
import ./ride
import ./selection

// A line that's drawn freehand gets a peg each time the pointer is this many meters from the last.
const freehand_step = 70.0

data Press { target: Target, from: Point, drag: Drag }

var pointers = gestures.Pointers.new()
var press: Press? = none

// Where the pointer is resting, and how many meters it may miss by.
var resting: (Point, F64)? = none

pub live aim = if @resting is some((at, radius)) {
  some((target_at(desk.line, at, radius), at))
} else {
  none
}

// A press is void once its drag has been canceled, since its peg may have gone.
live held = if @press is some(press) and dragging.is_under_way(press.drag) { @press } else { none }

fn radius_of(event: PointerEvent) -> F64 {
  pixels = if event.touch { 16.0 } else { 12.0 }
  pixels * meters_a_pixel(event)
}

pub fn down(event: PointerEvent) {
  if event.button != 0 { return }
  @pointers.press(event)
  if @pointers.count() > 1 { return let_go() }
  drag = dragging.begin()
  target = target_at(desk.line, place_of(event), radius_of(event))
  @press = Press { target, from: place_of(event), drag }
}

pub fn move(event: PointerEvent) {
  if @pointers.count() == 0 { @resting = (place_of(event), radius_of(event)) }
  motion = @pointers.move(event) else return
  @resting = none
  if motion.pointer_count > 1 or (camera.is_zoomed and @held?.target == some(:ground)) {
    camera.follow(motion, event.width, event.height)
  } else if @held is some(held) {
    drag_to(held, place_of(event))
  }
}

pub fn up(event: PointerEvent) {
  is_tap = @pointers.lift(event)
  ended = @held else return
  @press = none
  if is_tap { return tap(ended.target, ended.from) }

  is_stroke = ended.target is :mine or (ended.target is :ground and not camera.is_zoomed)
  if is_stroke and is_at_mine(desk.current, place_of(event)) {
    dragging.try_out(ended.drag, :set_joined(true))
  }

  dragging.finish(ended.drag)
}

pub fn leave() { @resting = none }

pub fn cancel(event: PointerEvent) {
  @pointers.cancel(event)
  let_go()
}

fn let_go() {
  @press = none
  desk.let_go_of_everything()
}

pub fn tap(target: Target, at: Point) {
  match target {
    :peg(peg) => {
      ride.stop()
      selection.choose_peg(peg)
    }
    :track(peg) => desk.apply(:insert(peg, at))
    :mine => desk.apply(:set_joined(true))
    :ground if not desk.current.is_joined => desk.apply(:insert(desk.current.pegs.size, at))
    :ground | :buffer(_) => desk.let_go_of_everything()
  }
}

fn drag_to(began: Press, at: Point) {
  match began.target {
    :peg(peg) => dragging.try_out(began.drag, :move(peg, at))
    :buffer(stub) => {
      pulled = (at - began.from).dot(stub.direction).round().to_int_clamped()
      dragging.try_out(began.drag, :set_stub(stub.peg, stub.length_near(stub.length + pulled)))
    }
    :track(peg) => if dragging.try_out(began.drag, :insert(peg, at)) {
      @press = Press { ..began, target: :peg(peg) }
    }
    :ground => continue_stroke(began.drag, at)
    :mine => {}
  }
}

fn continue_stroke(drag: Drag, at: Point) {
  if desk.current.is_joined or distance(at, desk.current.railhead()) < freehand_step { return }

  // The stroke leaves room for the last stretch, so that it can always be joined to the mine.
  if distance(at, desk.mountain.mine()) < freehand_step { return }
  dragging.try_out(drag, :insert(desk.current.pegs.size, at))
}
