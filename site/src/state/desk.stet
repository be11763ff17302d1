// The plans on the drawing board, one for each mountain. They're saved in the browser.
import json { Json }
import storage
import extra/undo { History }
import widgets/toasts
import ../rules/mountains { Mountain }
import ../rules/plan { Change, Plan }
import ../rules/survey { Survey }
import ../words

// The plan that was changed most recently is last.
data Drawer is Json { plans: List<Plan> = [] }

live drawer = storage.slot("zigzag.plans", Drawer {}, on.outside_change: take_in_outside_change())

pub var mountain = @drawer.value.plans.last()?.mountain else Mountain.santa_rosa
var histories = Map<Mountain, History<Plan>>()

// Each mountain's plan as this tab last saved it, which is where its history leaves off.
var saved_here = Map<Mountain, Plan>()

// The saved text couldn't be read, and since then nobody has dismissed that or changed a line.
var has_lost_lines = @drawer.is_unreadable

// What's shown during a drag. It replaces the kept plan only when the drag ends.
var draft: Plan? = none

pub var selected: Int? = none

// This goes up each time the desk is settled, so a gesture can tell that it has been interrupted.
pub var edition = 0

live kept = @drawer.value.plans.first_where(saved => saved.mountain == @mountain)
  else Plan { mountain: @mountain }

pub live current = @draft else @kept
pub live line = Survey(@current)
pub live stars = Map.of(@drawer.value.plans, saved => (saved.mountain, Survey(saved).stars()))
pub live can_undo = @histories.get(@mountain)?.can_undo() else false
pub live can_redo = @histories.get(@mountain)?.can_redo() else false

pub fn open(chosen: Mountain) {
  settle()
  @mountain = chosen
}

pub fn make(change: Change) {
  changed = @current.after(change) catch refusal {
    toasts.show(words.refusal(refusal), kind: :warning)
    return
  }

  keep(changed)
}

// A change that's refused leaves the draft where it was last allowed, and returns false.
pub fn try_out(change: Change) -> ignorable Bool {
  @draft = @current.after(change) catch _ { return false }
  true
}

pub fn keep_draft() { keep(@current) }

pub fn select(peg: Int) { @selected = peg }

// Drops whatever is half done.
pub fn settle() {
  @draft = none
  @selected = none
  @edition += 1
}

pub fn go_back() {
  var restored = copy @kept
  if edit @histories.get(@mountain) is some(history) { history.undo(edit restored) }
  save(restored)
}

pub fn go_forward() {
  var restored = copy @kept
  if edit @histories.get(@mountain) is some(history) { history.redo(edit restored) }
  save(restored)
}

pub fn keep(changed: Plan) {
  before = @kept
  if changed != before {
    @histories.get_or_insert(@mountain, History<Plan>.new()).record(before)
  }

  save(changed)
}

// A link's line is saved as the page opens, before anyone could have read about their own.
pub fn keep_from_link(sent: Plan) {
  had_lost_lines = copy @has_lost_lines
  keep(sent)
  @has_lost_lines = had_lost_lines
}

fn save(changed: Plan) {
  settle()
  if changed == @kept { return }
  @has_lost_lines = false
  @saved_here[changed.mountain] = changed
  @drawer.change(it => {
    it.plans.retain(saved => saved.mountain != changed.mountain)
    it.plans.push(changed)
  })
}

// Another tab has saved. Undo mustn't erase its work, but still serves on the other mountains.
fn take_in_outside_change() {
  for place, plan in @saved_here {
    if not @drawer.value.plans.has(plan) { _ = @histories.swap_remove(place) }
  }

  if not @drawer.is_unreadable { @has_lost_lines = false }
  settle()
}

// Stopping this takes its toast away.
task own_up_to_lost_lines {
  run while @has_lost_lines

  _ = await toasts.show_with_button(words.lost_lines, "OK", kind: :warning, duration: 0s)
  @has_lost_lines = false
}
