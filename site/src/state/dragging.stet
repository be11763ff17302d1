// The drag that's under way, on the map or on a slider. It tries out changes on a draft, which the
// desk shows, and nothing is saved unless it's finished.
import ../rules/plan { Change, Plan }
import ./desk

pub var draft: Plan? = none

// One drag goes on at a time, and once it has been canceled, nothing that it asks for is done.
pub type Drag { number: Int }

var number_under_way = 0

pub fn begin() -> Drag {
  cancel()
  Drag { number: @number_under_way }
}

// Puts the line back as it was before the drag. Whatever is selected stays so.
pub fn cancel() {
  @draft = none
  @number_under_way += 1
}

pub fn is_under_way(drag: Drag) -> Bool { drag.number == @number_under_way }

// A change that's refused leaves the draft where it was last allowed, and returns false.
pub fn try_out(drag: Drag, change: Change) -> ignorable Bool {
  if not is_under_way(drag) { return false }
  @draft = desk.current.after(change) catch _ { return false }
  true
}

pub fn finish(drag: Drag) {
  if is_under_way(drag) { desk.replace_plan(desk.current) }
}
