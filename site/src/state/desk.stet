// The plans on the drawing board, one for each mountain. They're saved in the browser.
import widgets/toasts
import ../rules/mountains { Mountain }
import ../rules/plan { Change, Plan }
import ../rules/survey { Survey }
import ../words
import ./dragging
import ./drawer { Source, saved_plans }
import ./history
import ./selection

live saved = saved_plans(on.outside_change: take_in_outside_change(value))

pub var mountain = @saved.last_changed

live kept = @saved.plan_on(@mountain)

pub live current = dragging.draft else @kept
pub live line = Survey(@current)
pub live stars = Map.of(Mountain.all, place => (place, Survey(@saved.plan_on(place)).stars()))
pub live can_undo = history.can_undo(@mountain)
pub live can_redo = history.can_redo(@mountain)

pub fn open(chosen: Mountain) {
  settle()
  @mountain = chosen
}

pub fn make(change: Change) {
  dragging.cancel()
  changed = @kept.after(change) catch refusal {
    toasts.show(words.refusal(refusal), kind: :warning)
    return
  }

  keep(changed)
}

// Drops whatever is half done.
pub fn settle() {
  dragging.cancel()
  selection.clear()
}

pub fn undo() { save(history.step(:back, @kept), :person) }
pub fn redo() { save(history.step(:forward, @kept), :person) }

pub fn keep(changed: Plan, source: Source = :person) {
  if changed != @kept { history.record(@kept) }
  save(changed, source)
}

fn save(changed: Plan, source: Source) {
  settle()
  if changed == @kept { return }
  @saved.save(changed, source)
}

// Undo mustn't erase the other tab's work. Whatever is going on at the other mountains carries on.
fn take_in_outside_change(place: Mountain) {
  history.forget(place)
  if place == @mountain { settle() }
}
