// Each mountain's plan, under a key of its own. A tab's copy of the storage lags behind the
// others', and there's no lock, so a shared key would let one mountain's save erase another's.
import json
import storage
import ../rules/mountains { Mountain }
import ../rules/plan { Plan }

// One mountain's folder. Helpers can't be kept in a list, so folders make a chain, in which each
// hands on to `next` whatever is about another mountain.
pub helper folder(own: Mountain, next: folder?, on.outside_change: Mountain) {
  live slot = storage.slot(
    "zigzag.plan.{own.name}",
    Plan { mountain: own },
    from_text: read_plan(_, own),
    on.outside_change: on.outside_change(own),
  )

  pub fn plan_on(place: Mountain) -> Plan? {
    if place == own { @slot.found } else { next?.plan_on(place) }
  }

  pub fn is_unreadable(place: Mountain) -> Bool {
    if place == own { @slot.is_unreadable } else { next?.is_unreadable(place) == true }
  }

  pub fn save(changed: Plan) {
    if changed.mountain == own { @slot.set(changed) } else { next?.save(changed) }
  }

  // Saves a plan that there was no room for. Unlike `set`, an empty `change` won't erase what
  // another tab has saved meanwhile.
  pub fn retry(place: Mountain) {
    if place != own {
      next?.retry(place)
    } else if @slot.has_failed {
      @slot.change(_ => {})
    }
  }
}

fn read_plan(text: Str, place: Mountain) -> Plan? {
  plan = try json.try_decode<Plan>(text)
  if plan.mountain == place { plan } else { none }
}
