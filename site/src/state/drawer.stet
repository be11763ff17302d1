// The plans that are saved in the browser. A tab's copy of the storage lags behind the others', and
// there's no lock, so each mountain has a key of its own.
import json { Json }
import storage
import ../rules/mountains { Mountain }
import ../rules/plan { Plan }

// The page used to save its plans together, with the one that was changed most recently last.
data Drawer is Json { plans: List<Plan> = [] }

// `on.outside_change` is told of each mountain that another tab has changed.
pub helper saved_plans(on.outside_change: Mountain) {
  live older = storage.slot("zigzag.plans", Drawer {}, on.outside_change: take_in_older_change())
  live latest = storage.slot("zigzag.last_changed", Mountain.santa_rosa, shows_notice: false)
  live santa_rosa = folder(:santa_rosa, @older, on.outside_change: take_in(value))
  live infiernillo = folder(:infiernillo, @older, on.outside_change: take_in(value))
  live nevado = folder(:nevado, @older, on.outside_change: take_in(value))

  pub live last_changed = @latest.found else @older.value.plans.last()?.mountain else @latest.value

  // The mountains that opened blank because saved text couldn't be read.
  pub var lost = Mountain.all.filter(place => contents(place).is_lost)

  pub fn plan_on(place: Mountain) -> Plan { contents(place).plan }

  pub fn save(changed: Plan) {
    @santa_rosa.offer(changed)
    @infiernillo.offer(changed)
    @nevado.offer(changed)
    @latest.set(changed.mountain)

    // It takes a change to set unreadable text aside, after which it isn't owned up to again.
    if @older.is_unreadable { @older.change(it => it.plans.push(changed)) }
  }

  fn contents(place: Mountain) -> Contents {
    match place {
      :santa_rosa => @santa_rosa.contents
      :infiernillo => @infiernillo.contents
      :nevado => @nevado.contents
    }
  }

  fn take_in(place: Mountain) {
    @lost.retain(other => other != place)
    on.outside_change(place)
  }

  fn take_in_older_change() {
    if not @older.is_unreadable { @lost = [] }
  }
}

data Contents { plan: Plan, is_lost: Bool = false }

// One mountain's plan. Until it has been saved under its own key, it's the one that `older` has.
helper folder(place: Mountain, older: storage.slot<Drawer>, on.outside_change: Mountain) {
  live slot = storage.slot(
    "zigzag.plan.{place.name}",
    Plan { mountain: place },
    from_text: read_plan(_, place),
    on.outside_change: on.outside_change(place),
  )

  var at_first = if @slot.is_unreadable or older.is_unreadable {
    Contents { plan: Plan { mountain: place }, is_lost: true }
  } else {
    Contents { plan: older.value.plans.first_where(it => it.mountain == place) else @slot.value }
  }

  pub live contents = @slot.found.map(plan => Contents { plan }) else @at_first

  // Another mountain's plan is just a chance to try again, if there was no room for this one's.
  pub fn offer(changed: Plan) {
    if changed.mountain == place {
      @slot.set(changed)
    } else if @slot.has_failed {
      @slot.change(_ => {})
    }
  }
}

fn read_plan(text: Str, place: Mountain) -> Plan? {
  plan = try json.try_decode<Plan>(text)
  if plan.mountain == place { plan } else { none }
}
