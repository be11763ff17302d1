// The plans on the drawing board, one for each mountain. They're saved in the browser.
import widgets/toasts
import ../rules/mountains { Mountain }
import ../rules/plan { Change, Plan }
import ../rules/survey { Survey }
import ../words
import ./drawer { Source, saved_plans }
import ./history

live saved = saved_plans(on.outside_change: take_in_outside_change(value))

pub var mountain = @saved.last_changed

// What's shown during a drag. Only that drag can change it, or have it replace the kept plan.
var draft: Plan? = none

// One drag goes on at a time, and once it has been canceled, nothing that it asks for is done.
pub type Drag { number: Int }

var drag_number = 0

pub var selected: Int? = none

// This goes up each time the desk is settled, so that what points at the line can let go of it.
pub var edition = 0

live kept = @saved.plan_on(@mountain)

pub live current = @draft else @kept
pub live line = Survey(@current)
pub live stars = Map.of(Mountain.all, place => (place, Survey(@saved.plan_on(place)).stars()))
pub live can_undo = history.can_undo(@mountain)
pub live can_redo = history.can_redo(@mountain)

pub fn open(chosen: Mountain) {
  settle()
  @mountain = chosen
}

pub fn make(change: Change) {
  cancel_drag()
  changed = @kept.after(change) catch refusal {
    toasts.show(words.refusal(refusal), kind: :warning)
    return
  }

  keep(changed)
}

pub fn begin_drag() -> Drag {
  cancel_drag()
  Drag { number: @drag_number }
}

pub fn is_under_way(drag: Drag) -> Bool { drag.number == @drag_number }

// A change that's refused leaves the draft where it was last allowed, and returns false.
pub fn try_out(drag: Drag, change: Change) -> ignorable Bool {
  if not is_under_way(drag) { return false }
  @draft = @current.after(change) catch _ { return false }
  true
}

pub fn finish(drag: Drag) {
  if is_under_way(drag) { keep(@current) }
}

pub fn cancel_drag() {
  @draft = none
  @drag_number += 1
}

pub fn select(peg: Int) { @selected = peg }

// Drops whatever is half done.
pub fn settle() {
  cancel_drag()
  @selected = none
  @edition += 1
}

pub fn undo() { save(history.step(:back, @kept), :person) }
pub fn redo() { save(history.step(:forward, @kept), :person) }

pub fn keep(changed: Plan, source: Source = :person) {
  if changed != @kept { history.record(@kept) }
  save(changed, source)
}

fn save(changed: Plan, source: Source) {
  settle()
  if changed == @kept { return }
  @saved.save(changed, source)
}

// Undo mustn't erase the other tab's work. Whatever is going on at the other mountains carries on.
fn take_in_outside_change(place: Mountain) {
  history.forget(place)
  if place == @mountain { settle() }
}
