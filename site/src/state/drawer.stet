// The plans that are saved in the browser, and the notice of any that couldn't be read.
import storage
import widgets/toasts
import ../rules/mountains { Mountain }
import ../rules/plan { Plan }
import ../words
import ./folder { folder }
import ./older_save { older_plans }

// What a change comes from.
pub type Source = person | link

// `on.outside_change` is told of each mountain that another tab has changed.
pub helper saved_plans(on.outside_change: Mountain) {
  live older = older_plans(on.readable_again: @lost = [])
  live latest = storage.slot("zigzag.last_changed", Mountain.santa_rosa, shows_notice: false)

  // `folders` is the head of the chain, and so answers for every mountain.
  live third = folder(:nevado, none, on.outside_change: take_in(value))
  live second = folder(:infiernillo, @third, on.outside_change: take_in(value))
  live folders = folder(:santa_rosa, @second, on.outside_change: take_in(value))

  pub live last_changed = @latest.found else @older.last_changed else @latest.value

  // What each mountain has while its folder is empty. This is settled as the page opens.
  var fallbacks = Mountain.all.map(place => read_fallback(place))

  // The mountains that opened blank because saved text couldn't be read. The notice shows for just
  // as long as any is left here.
  var lost = Mountain.all.filter(place => @folders.plan_on(place) is none and is_spoiled(place))

  pub fn plan_on(place: Mountain) -> Plan { @folders.plan_on(place) else @fallbacks[Int(place)] }

  pub fn save(changed: Plan, source: Source) {
    for place in Mountain.all {
      if place == changed.mountain { @folders.save(changed) } else { @folders.retry(place) }
    }

    @latest.set(changed.mountain)
    @older.set_aside_if_unreadable(changed)

    // A link's line is saved as the page opens, before anyone could have read the notice.
    if source == :person { @lost = [] }
  }

  // Whether any text that might have this mountain's plan can't be read.
  fn is_spoiled(place: Mountain) -> Bool { @folders.is_unreadable(place) or @older.is_unreadable }

  fn read_fallback(place: Mountain) -> Plan {
    blank = Plan { mountain: place }
    if is_spoiled(place) { return blank }
    @older.plan_on(place) else @folders.plan_on(place) else blank
  }

  fn take_in(place: Mountain) {
    @lost.retain(other => other != place)
    on.outside_change(place)
  }

  // Stopping this takes its toast away.
  task own_up_to_lost_lines {
    run while not @lost.is_empty()

    _ = await toasts.show_with_button(words.lost_lines(@lost), "OK", kind: :warning, duration: 0s)
    @lost = []
  }
}
