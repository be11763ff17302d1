// Everything that follows from a plan: its rails, its bill, its train, and whether it's accepted.
import ./alignment { Alignment, Stub, are_asked_for, are_laid, follows, is_unbroken }
import ./balance
import ./bill { Bill, is_price_of }
import ./clearance
import ./geometry { Point }
import ./kinks
import ./mountains { Mountain }
import ./plan { Plan }
import ./profile { Profile }
import ./stacking
import ./track { Post, Span, allowances_of, length_in, most_fall, most_rise }
import ./train

pub type Verdict =
  | accepted
  | unfinished
  | too_short(meters: Int)
  | collides(at: Point)
  | kinked(at: Point)
  | stacked(at: Point)

// Where the track has to be mended, if the line is refused for what's at one place.
pub fn Verdict.fault(self) -> Point? {
  match self {
    :collides(at) | :kinked(at) | :stacked(at) => at
    :accepted | :unfinished | :too_short(_) => none
  }
}

pub type Survey {
  pub readonly plan: Plan,
  pub readonly stubs: List<Stub>,
  pub readonly rails: Profile,
  pub readonly mine_height: Int,
  pub readonly bill: Bill,
  pub readonly wagons: Int,
  pub readonly verdict: Verdict,
}
  // Rule 1 of the brief: no accepted track exceeds the posted gradient.
  // A Profile claims to keep to its own gradient and easing, and these are the plan's.
  claim @rails.gradient == @plan.gradient and @rails.is_eased == @plan.is_eased
  // A Profile puts easing in terms of heights. This says it again in terms of the effort that the
  // page shows: none exceeds the gradient, unless a span's drag alone does and it doesn't climb.
  claim if @plan.is_eased {
    every i in 0..@rails.spans.size {
      @rails.effort(i) <= @plan.gradient
        or (@rails.curve(i) > @plan.gradient and @rails.heights[i + 1] <= @rails.heights[i])
    }
  }

  // Rule 2: the train takes the most wagons that fit every dead end and that the engine pulls.
  claim is_longest_train(@wagons, @plan.mountain, @stubs, @rails)
  // That goes by two summaries, the dead ends' recorded lengths and the ruling gradient. In case
  // either misleads, these say of the track itself that the train never hangs out or stalls.
  claim every span in @rails.spans {
    if span.section is :stub(_) {
      @plan.mountain.engine.length + @wagons * train.wagon_length
        <= length_in(@rails.spans, span.section)
    }
  }
  claim every i in 0..@rails.spans.size {
    train.can_pull(@plan.mountain.engine, @wagons, @rails.effort(i))
  }

  // Rule 3: the itemized costs add up to the bill.
  // A Bill claims that it adds up, and this one is for these very rails.
  claim is_price_of(@bill, @rails)

  // The line that's judged is the one that was drawn.
  // The rails are one line that follows the plan, and they start on the ground at the station.
  claim follows(@plan, @rails.spans) and is_unbroken(@stubs, @rails.spans)
  claim @rails.heights[0] == @plan.mountain.terrain().ground(@plan.mountain.station())
  // There's a dead end at each of the plan's sharp turns, with all of its track laid.
  claim are_asked_for(@stubs, @plan)
  claim are_laid(@stubs, @rails.spans)
  // The height that the rails aim for is that of the ground at the mine, where a joined line ends.
  claim @mine_height == @plan.mountain.terrain().ground(@plan.mountain.mine())
  claim if @plan.is_joined {
    @rails.spans.last() is some(last)
      and identical(last.to, Post { at: @plan.mountain.mine(), ground: @mine_height })
  }

  // The verdict is fair.
  claim is_fair(@verdict, @plan, @stubs, @rails, @mine_height)
  // That only asks whether the rails could reach the mine. On an accepted line, they do.
  claim if @verdict is :accepted { @rails.end_height() == @mine_height }

// An accepted line is joined and long enough, and has no kink, no leg on top of the next and no
// collision that was found. Any other is refused for the first reason that it really has, and one
// that's too short is told the fewest straight meters that would do.
spec fn is_fair(
  verdict: Verdict,
  plan: Plan,
  stubs: [Stub],
  rails: Profile,
  mine_height: Int,
) -> Bool {
  is_clear = clearance.find_collision(rails.spans) is none
  is_stacked = not stacking.has_no_stack(rails, stubs.size)
  rise = mine_height - rails.heights[0]
  lack = max(
    rise - most_rise(rails.spans, plan.gradient, plan.is_eased),
    -rise - most_fall(rails.spans, plan.gradient),
  )
  is_sound = is_clear and kinks.has_no_kink(rails.spans)
  match verdict {
    :collides(_) => not is_clear
    :kinked(_) => is_clear and not kinks.has_no_kink(rails.spans)
    :unfinished => is_sound and not plan.is_joined
    :too_short(meters) => is_sound
      and plan.is_joined
      and meters > 0
      and (meters - 1) * plan.gradient < lack <= meters * plan.gradient
    :stacked(_) => is_sound and plan.is_joined and lack <= 0 and is_stacked
    :accepted => is_sound and plan.is_joined and lack <= 0 and not is_stacked
  }
}

spec fn is_longest_train(wagons: Int, mountain: Mountain, stubs: [Stub], rails: Profile) -> Bool {
  lengths = stubs.map(stub => stub.length)
  wagons >= 0
    and train.can_make_the_climb(mountain.engine, wagons, lengths, rails.ruling_gradient())
    and not train.can_make_the_climb(mountain.engine, wagons + 1, lengths, rails.ruling_gradient())
}

pub fn Survey.new(plan: Plan) -> Survey {
  // So all that a Survey claims is about the line that was drawn, at the gradient that was posted.
  claim identical(result.plan, plan)

  mountain = plan.mountain
  laid = Alignment(plan)
  (stubs, spans) = (laid.stubs, laid.spans)
  station_height = mountain.terrain().ground(mountain.station())
  mine_height = mountain.terrain().ground(mountain.mine())

  // Until the line can reach the mine, its rails just keep as near to the ground as they can.
  allowances = allowances_of(spans, plan.gradient, plan.is_eased)
  shortfall = track.shortfall(allowances, mine_height - station_height)
  goal = if plan.is_joined and shortfall <= 0 { some(mine_height) } else { none }
  wishes = balance.best_heights(spans, allowances, goal)
  rails = profile.fit(spans, plan.gradient, station_height, goal, wishes, is_eased: plan.is_eased)

  wagons =
    train.most_wagons(mountain.engine, stubs.map(stub => stub.length), rails.ruling_gradient())
  verdict = judge(plan, stubs, rails, shortfall)
  Survey { plan, stubs, rails, mine_height, bill: bill.price(rails), wagons, verdict }
}

fn judge(plan: Plan, stubs: [Stub], rails: Profile, shortfall: Int) -> Verdict {
  if clearance.find_collision(rails.spans) is some(at) { return :collides(at) }
  if kinks.find_kink(rails.spans) is some(at) { return :kinked(at) }
  if not plan.is_joined { return :unfinished }
  if shortfall > 0 { return :too_short(shortfall.ceil_div(plan.gradient)) }

  // This comes last, since the rails' heights aren't final until they reach the mine.
  if stacking.find_stack(rails, stubs.size) is some(at) { :stacked(at) } else { :accepted }
}

// The terms of a contract, each of which earns a star.
pub type Term = reach_the_mine | carry_enough | keep_to_budget

pub fn Survey.meets(self, term: Term) -> Bool {
  // A refused line earns nothing. An accepted one has reached the mine, needs no wagon to spare,
  // and may spend the budget's last dollar.
  claim if result { @verdict is :accepted }
  claim if @verdict is :accepted and term == :reach_the_mine { result }
  claim if @verdict is :accepted and term == :carry_enough {
    result == (@plan.mountain.wagons_wanted - @wagons <= 0)
  }

  claim if @verdict is :accepted and term == :keep_to_budget {
    result == (@plan.mountain.budget - @bill.total >= 0)
  }

  if @verdict is not :accepted { return false }
  match term {
    :reach_the_mine => true
    :carry_enough => @wagons >= @plan.mountain.wagons_wanted
    :keep_to_budget => @bill.total <= @plan.mountain.budget
  }
}

pub fn Survey.stars(self) -> Int { Term.all.count(term => @meets(term)) }
