// The bill for a line, itemized both by the kind of work and by the section that it's on.
import ./earthworks { Job, Work, job_at }
import ./profile { Profile }
import ./track { Section }

pub data Item { quantity: Int = 0, cost: Int = 0 }

pub type Bill {
  pub readonly items: Map<Work, Item> = Map(),
  pub readonly sections: Map<Section, Int> = Map(),
  pub readonly total: Int = 0,
}
  // Either way of itemizing adds up to the bill, to the dollar.
  claim @total == @items.values().sum(item => item.cost)
  claim @total == @sections.values().sum()
  // Anyone can check an item from its quantity and its rate, and none is a refund.
  claim every work, item in @items { item.cost == item.quantity * work.rate and item.cost >= 0 }

fn Bill.charge(edit self, section: Section, job: Job) {
  claim @total == old @total + job.cost()

  item = @items.get(job.work) else Item {}
  @items[job.work] = Item { quantity: item.quantity + job.quantity, cost: item.cost + job.cost() }
  @sections.get_or_insert(section, 0) += job.cost()
  @total += job.cost()
}

spec fn span_cost(profile: Profile, i: Int) -> Int {
  length = profile.spans[i].length
  job_at(profile.depth(i), length).cost() + length * Work.rails.rate
}

pub fn price(profile: Profile) -> Bill {
  // Every span is charged for once, and nothing else is.
  claim result.total == range_list(0, profile.spans.size).sum(i => span_cost(profile, i))

  var bill = Bill {}
  for i, span in profile.spans {
    bill.charge(span.section, job_at(profile.depth(i), span.length))
    bill.charge(span.section, Job { work: :rails, quantity: span.length })
  }

  bill
}
