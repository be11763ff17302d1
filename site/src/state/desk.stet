// The mountain and the plan on the drawing board. Every change to a plan goes through here, so that
// the drawer, the history, the drag and the selection all keep in step with it.
import widgets/toasts
import ../rules/mountains { Mountain }
import ../rules/plan { Change, Plan }
import ../rules/survey { Survey }
import ../words
import ./dragging
import ./drawer { Source, saved_plans }
import ./history
import ./selection

live drawer = saved_plans(on.outside_change: take_in_outside_change(value))

pub var mountain = @drawer.last_changed

live saved_plan = @drawer.plan_on(@mountain)

pub live current = dragging.draft else @saved_plan
pub live line = Survey(@current)
pub live stars = Map.of(Mountain.all, place => (place, Survey(@drawer.plan_on(place)).stars()))
pub live can_undo = history.can_undo(@mountain)
pub live can_redo = history.can_redo(@mountain)

pub fn open(chosen: Mountain) {
  let_go_of_everything()
  @mountain = chosen
}

// Cancels any drag, and clears the selection too.
pub fn let_go_of_everything() {
  dragging.cancel()
  selection.clear()
}

// Makes one change as a step of Undo, or says why it's refused.
pub fn apply(change: Change) {
  dragging.cancel()
  changed = @saved_plan.after(change) catch refusal {
    toasts.show(words.refusal(refusal), kind: :warning)
    return
  }

  replace_plan(changed)
}

// Puts a whole plan in this one's place, as a step of Undo.
pub fn replace_plan(changed: Plan, source: Source = :person) {
  if changed != @saved_plan { history.record(@saved_plan) }
  save_without_recording(changed, source)
}

pub fn undo() {
  save_without_recording(history.step(:back, @saved_plan), :person)
}

pub fn redo() {
  save_without_recording(history.step(:forward, @saved_plan), :person)
}

fn save_without_recording(changed: Plan, source: Source) {
  let_go_of_everything()
  if changed != @saved_plan { @drawer.save(changed, source) }
}

// Undo mustn't erase the other tab's work. Whatever is going on at the other mountains carries on.
fn take_in_outside_change(place: Mountain) {
  history.forget(place)
  if place == @mountain { let_go_of_everything() }
}
