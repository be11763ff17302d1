// Which span someone is pointing at on the side chart. Nothing here changes the line.
import widgets/list_keys
import ../drawing/chart { chart_of }
import ./desk
import ./selection

// A long stride is this many spans.
const long_stride = 10

pub live span = if selection.spot is some(along) { desk.line.rails.span_at(along) } else { none }

pub fn let_go() { selection.choose_spot(none) }

// A pointer that's dragged off either side of the chart stays at that end.
pub fn follow(event: PointerEvent) {
  length = chart_of(desk.line).length
  selection.choose_spot((event.x / event.width * F64(length)).floor().to_int_clamped(0, length - 1))
}

// A finger leaves as soon as it's lifted, which is just when its span can be seen.
pub fn leave(event: PointerEvent) {
  if not event.touch { let_go() }
}

// The keyboard starts at the ruling span, unless a pointer has chosen a place.
pub fn take_focus() {
  rails = desk.line.rails
  if selection.spot is none and rails.ruling_span() is some(ruling) {
    selection.choose_spot(rails.start_of(ruling))
  }
}

pub fn press(event: KeyEvent) {
  if event.ctrl or event.meta or event.alt { return }
  move = list_keys.move_for(event.key, :row) else return
  rails = desk.line.rails
  from = @span else rails.ruling_span() else return
  stride = if event.shift { long_stride } else { 1 }
  last = rails.spans.size - 1
  to = match move {
    :next => from + stride
    :previous => from - stride
    :next_page => from + long_stride
    :previous_page => from - long_stride
    :first => 0
    :last => last
  }

  selection.choose_spot(rails.start_of(to.clamp(0, last)))
  event.prevent_default()
}
