// How the page words its figures and its advice.
import ./rules/mountains { Mountain }
import ./rules/plan { Refusal, least_gap, most_pegs }
import ./rules/profile { Profile }
import ./rules/remedy { Remedy, remedy_for }
import ./rules/survey { Survey, Term }
import ./rules/train { Engine, train_length }

pub fn meters(length: Int) -> Text { "{length.with_commas()} m" }

// To the nearest meter.
pub fn height(millimeters: Int) -> Text { meters((millimeters + 500).floor_div(1000)) }

pub fn dollars(amount: Int) -> Text { "${amount.with_commas()}" }

pub fn dollars_more(change: Int) -> Text {
  if change < 0 { "−{dollars(-change)}" } else { "+{dollars(change)}" }
}

pub fn percent(gradient: Int) -> Text {
  "{if gradient < 0 { "−" } else { "" }}{gradient.abs() / 10}.{gradient.abs() % 10}%"
}

pub fn consist(engine: Engine, wagons: Int) -> Text {
  load = if wagons == 0 { "alone" } else { "and {wagons.with_noun("wagon")}" }
  "{engine.title} {load}, {meters(train_length(engine, wagons))}"
}

pub fn span_reading(rails: Profile, i: Int) -> Text {
  climb = if rails.climb(i) == 0 { "level" } else { "climb {percent(rails.climb(i))}" }
  curve = if rails.curve(i) == 0 { "no curve" } else { "curve {rails.curve(i)}°" }
  "{rails.spans[i].section.title()}: {climb}, {curve}, effort {percent(rails.effort(i))}"
}

pub fn refusal(reason: Refusal) -> Text {
  match reason {
    :too_close => "A stretch of track has to be at least {least_gap.to_fixed(0)} m long."
    :too_many_pegs => "The surveyor has only {most_pegs} pegs."
  }
}

pub fn lost_lines(places: [Mountain]) -> Text {
  notice = "Your saved lines couldn't be read, so the map starts blank."
  if places.size == Mountain.all.size { return notice }
  "{notice} That goes only for {places.map(place => Text(place.title)).join(" and ")}."
}

// Where the line stands, and what to do next.
pub fn advice(line: Survey) -> (Text, Text) {
  match line.verdict {
    :unfinished if line.plan.is_blank() => (
      "Click the map to lay track from the station.",
      "The blue dots climb with little digging. Turn sharply back to make a zigzag.",
    )
    :unfinished => progress(line.mine_height - line.rails.end_height(), line.plan.gradient)
    :too_short(lack) => {
      more = if line.plan.is_eased { "more straight track" } else { "more" }
      (
        "Refused: too short for the climb.",
        "At {percent(line.plan.gradient)} it needs {meters(lack)} {more}. Add a zigzag, or drag one wider.",
      )
    }
    :collides(_) =>
      ("Refused: the line runs into itself.", "Drag the tracks apart at the red ring.")
    :kinked(_) =>
      ("Refused: the track bends too sharply.", "Drag the pegs near the red ring to ease the bend.")
    :stacked(_) =>
      ("Refused: one track lies on top of another.", "Drag the tracks apart at the red ring.")
    :accepted => (
      "Accepted: {meters(line.rails.length())} of track, with {line.stubs.size.with_noun("zigzag")}.",
      "Drag the pegs, the track or the buffer stops to improve it.",
    )
  }
}

fn progress(rise_left: Int, gradient: Int) -> (Text, Text) {
  if rise_left <= -500 {
    return ("The rails are {height(-rise_left)} above the mine.", "Click the mine to finish.")
  }

  if rise_left < 500 {
    return ("The rails are as high as the mine.", "Click the mine to finish.")
  }

  (
    "{height(rise_left)} still to climb.",
    "That takes {meters(rise_left.ceil_div(gradient))} of track. Click the mine to finish.",
  )
}

pub fn under_way(line: Survey, leg: Int) -> (Text, Text) {
  (
    "Climbing leg {leg} of {line.stubs.size + 1}.",
    if leg % 2 == 1 {
      "The engine leads the way."
    } else {
      "The train is backing up the mountain."
    },
  )
}

pub fn arrival(line: Survey) -> (Text, Text) {
  mountain = line.plan.mountain
  wagons_short = mountain.wagons_wanted - line.wagons
  overspent = line.bill.total - mountain.budget
  remark = if wagons_short > 0 {
    "The mine wants {wagons_short} more. {suggestion(remedy_for(line))}"
  } else if overspent > 0 {
    "The line is {dollars(overspent)} over budget. Keep it closer to the ground."
  } else {
    "The contract is met, with {dollars(-overspent)} to spare."
  }

  ("{mountain.engine.title} reached the mine with {line.wagons.with_noun("wagon")}.", remark)
}

fn suggestion(remedy: Remedy) -> Text {
  match remedy {
    :lengthen_shortest_stub => "Lengthen the shortest dead end."
    :move_stub_from_edge(number) => "Move dead end {number} away from the map's edge."
    :post_gentler_gradient => "Post a gentler gradient."
    :ease_on_curves => "Ease the gradient on curves."
    :widen_ruling_curve => "Widen the marked curve."
  }
}

// What the term asks for, and how the line stands against it.
pub fn contract_term(line: Survey, term: Term) -> (Text, Text) {
  mountain = line.plan.mountain
  spare = mountain.budget - line.bill.total
  match term {
    :reach_the_mine => (
      "Reach the mine",
      match line.verdict {
        :accepted => "accepted"
        :unfinished => "unfinished"
        else => "refused"
      },
    )
    :carry_enough =>
      ("Bring {mountain.wagons_wanted} wagons", "{line.wagons} of {mountain.wagons_wanted}")
    :keep_to_budget => (
      "Spend at most {dollars(mountain.budget)}",
      if spare >= 0 { "{dollars(spare)} left" } else { "{dollars(-spare)} over" },
    )
  }
}
