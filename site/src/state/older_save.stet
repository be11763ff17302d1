// The older form of save, which has every mountain's plan under one key. It's still read, for the
// mountains that have nothing under a key of their own.
import json { Json }
import storage
import ../rules/mountains { Mountain }
import ../rules/plan { Plan }

// The plan that was changed most recently is last.
data OlderSave is Json { plans: List<Plan> = [] }

// `on.readable_again` is told when another tab leaves text there that can be read.
pub helper older_plans(on.readable_again) {
  live slot = storage.slot("zigzag.plans", OlderSave {}, on.outside_change: take_in())

  pub live is_unreadable = @slot.is_unreadable
  pub live last_changed = @slot.value.plans.last()?.mountain

  pub fn plan_on(place: Mountain) -> Plan? {
    @slot.value.plans.first_where(it => it.mountain == place)
  }

  // A slot sets unreadable text aside only when its value changes, so this takes a plan to add.
  pub fn set_aside_if_unreadable(changed: Plan) {
    if @slot.is_unreadable { @slot.change(it => it.plans.push(changed)) }
  }

  fn take_in() {
    if not @slot.is_unreadable { on.readable_again() }
  }
}
