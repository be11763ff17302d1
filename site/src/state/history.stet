// What Undo and Redo can bring back. Each mountain has its own steps.
import extra/undo { History }
import ../rules/mountains { Mountain }
import ../rules/plan { Plan }

pub type Direction = back | forward

var histories = Map<Mountain, History<Plan>>()

pub fn can_undo(place: Mountain) -> Bool { @histories.get(place)?.can_undo() else false }
pub fn can_redo(place: Mountain) -> Bool { @histories.get(place)?.can_redo() else false }

pub fn record(before: Plan) {
  @histories.get_or_insert(before.mountain, History<Plan>.new()).record(before)
}

// Takes one step from this plan, and returns where it leads. If there's none, that's the same plan.
pub fn step(direction: Direction, from: Plan) -> Plan {
  var restored = copy from
  if edit @histories.get(from.mountain) is some(steps) {
    match direction {
      :back => steps.undo(edit restored)
      :forward => steps.redo(edit restored)
    }
  }

  restored
}

pub fn forget(place: Mountain) { _ = @histories.swap_remove(place) }
