// The bill for a line, itemized both by the kind of work and by the section that it's on.
import ./earthworks { Job, Work, job_at, quantity_due }
import ./profile { Profile }
import ./track { Section }

pub data Item { quantity: Int = 0, cost: Int = 0 }

pub type Bill {
  pub readonly items: Map<Work, Item> = Map(),
  pub readonly sections: Map<Section, Int> = Map(),
  pub readonly total: Int = 0,
}
  // Either way of itemizing adds up to the bill, to the dollar.
  claim @total == @items.values().sum(item => item.cost)
  claim @total == @sections.values().sum()
  // Anyone can check an item from its quantity and its rate, and none is a refund.
  claim every work, item in @items { item.cost == item.quantity * work.rate and item.cost >= 0 }

spec fn Bill.quantity_of(self, work: Work) -> Int { @items.get(work)?.quantity else 0 }
spec fn Bill.cost_of(self, section: Section) -> Int { @sections.get(section) else 0 }

fn Bill.charge(edit self, section: Section, job: Job) {
  claim @total == old @total + job.cost()
  claim every work: Work {
    @quantity_of(work)
      == (old self).quantity_of(work) + if work == job.work { Int(job.quantity) } else { 0 }
  }

  claim every other: Section {
    @cost_of(other) == (old self).cost_of(other) + if other == section { job.cost() } else { 0 }
  }

  item = @items.get(job.work) else Item {}
  @items[job.work] = Item { quantity: item.quantity + job.quantity, cost: item.cost + job.cost() }
  @sections.get_or_insert(section, 0) += job.cost()
  @total += job.cost()
}

// Every span is charged for once, under its own kind of work and its own section, and nothing else
// is.
pub spec fn is_price_of(bill: Bill, profile: Profile) -> Bool {
  covers(bill, profile, profile.spans.size)
}

// The bill is that of the first `count` spans.
spec fn covers(bill: Bill, profile: Profile, count: Int) -> Bool {
  done = range_list(0, count)
  bill.total == done.sum(i => span_cost(profile, i))
    and (every work: Work {
      bill.quantity_of(work) == done.sum(i => span_quantity(profile, i, work))
    })
    and every section: Section {
      bill.cost_of(section) == done.sum(i => cost_within(profile, i, section))
    }
}

spec fn span_quantity(profile: Profile, i: Int, work: Work) -> Int {
  span = profile.spans.get(i) else return 0
  depths = (span.from.ground - profile.heights[i]) + (span.to.ground - profile.heights[i + 1])
  quantity_due(work, depths / 2, span.length)
}

spec fn span_cost(profile: Profile, i: Int) -> Int {
  Work.all.sum(work => span_quantity(profile, i, work) * work.rate)
}

spec fn cost_within(profile: Profile, i: Int, section: Section) -> Int {
  if profile.spans.get(i)?.section == section { span_cost(profile, i) } else { 0 }
}

pub fn price(profile: Profile) -> Bill {
  claim is_price_of(result, profile)

  var bill = Bill {}
  for i, span in profile.spans {
    invariant covers(bill, profile, i)

    bill.charge(span.section, job_at(profile.depth(i), span.length))
    bill.charge(span.section, Job { work: :rails, quantity: span.length })
  }

  bill
}
