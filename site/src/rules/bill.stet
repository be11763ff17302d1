// The bill for a line, itemized both by the kind of work and by the section that it's on.
import ./earthworks { Job, Work, job_at, quantity_due }
import ./profile { Profile }
import ./track { Section }

pub data Item { quantity: Int = 0, cost: Int = 0 }

// What a cost is put down to, when the bill is itemized by section. Spoil goes anywhere on the
// line, so no one section is to blame for the earth that's bought.
pub type Account = section(Section) | bought_earth

pub fn Account.title(self) -> Text {
  match self {
    :section(section) => section.title()
    :bought_earth => Work.bought_earth.title
  }
}

pub type Bill {
  pub readonly items: Map<Work, Item> = Map(),
  pub readonly accounts: Map<Account, Int> = Map(),
  pub readonly total: Int = 0,
}
  // Either way of itemizing adds up to the bill, to the dollar.
  claim @total == @items.values().sum(item => item.cost)
  claim @total == @accounts.values().sum()
  // Anyone can check an item from its quantity and its rate, and none is a refund.
  claim every work, item in @items { item.cost == item.quantity * work.rate and item.cost >= 0 }

spec fn Bill.quantity_of(self, work: Work) -> Int { @items.get(work)?.quantity else 0 }
spec fn Bill.cost_of(self, account: Account) -> Int { @accounts.get(account) else 0 }

pub fn Bill.item(self, work: Work) -> Item { @items.get(work) else Item {} }

fn Bill.charge(edit self, account: Account, job: Job) {
  claim @total == old @total + job.cost()
  claim every work: Work {
    @quantity_of(work)
      == (old self).quantity_of(work) + if work == job.work { Int(job.quantity) } else { 0 }
  }

  claim every other: Account {
    @cost_of(other) == (old self).cost_of(other) + if other == account { job.cost() } else { 0 }
  }

  item = @item(job.work)
  @items[job.work] = Item { quantity: item.quantity + job.quantity, cost: item.cost + job.cost() }
  @accounts.get_or_insert(account, 0) += job.cost()
  @total += job.cost()
}

// Every span is charged for once, under its own kind of work and its own section. So is the earth
// that the line's cuttings can't supply, and nothing else is.
pub spec fn is_price_of(bill: Bill, profile: Profile) -> Bool {
  lack = line_quantity(profile, :embankment) - line_quantity(profile, :cutting)
  covers(bill, profile, profile.spans.size, max(lack, 0))
}

// The bill is that of the first `count` spans, and of `bought` cubic meters of earth.
spec fn covers(bill: Bill, profile: Profile, count: Int, bought: Int) -> Bool {
  done = range_list(0, count)
  bill.total == done.sum(i => span_cost(profile, i)) + bought * Work.bought_earth.rate
    and bill.quantity_of(:bought_earth) == bought
    and bill.cost_of(:bought_earth) == bought * Work.bought_earth.rate
    and (every work: Work {
      work == :bought_earth
        or bill.quantity_of(work) == done.sum(i => span_quantity(profile, i, work))
    })
    and every section: Section {
      bill.cost_of(:section(section)) == done.sum(i => cost_within(profile, i, section))
    }
}

spec fn line_quantity(profile: Profile, work: Work) -> Int {
  range_list(0, profile.spans.size).sum(i => span_quantity(profile, i, work))
}

spec fn span_quantity(profile: Profile, i: Int, work: Work) -> Int {
  span = profile.spans.get(i) else return 0
  depths = (span.from.ground - profile.heights[i]) + (span.to.ground - profile.heights[i + 1])
  quantity_due(work, depths / 2, span.length)
}

spec fn span_cost(profile: Profile, i: Int) -> Int {
  Work.all.sum(work => span_quantity(profile, i, work) * work.rate)
}

spec fn cost_within(profile: Profile, i: Int, section: Section) -> Int {
  if profile.spans.get(i)?.section == section { span_cost(profile, i) } else { 0 }
}

// What a span would cost if all of its earth were bought, which makes an embankment $2 a cubic
// meter. The rates are written apart from the code's, so that a rise in any of them is noticed.
spec fn cost_without_spoil(profile: Profile, i: Int) -> Int {
  3 * span_quantity(profile, i, :cutting)
    + 2 * span_quantity(profile, i, :embankment)
    + 700 * span_quantity(profile, i, :tunnel)
    + 500 * span_quantity(profile, i, :viaduct)
    + 20 * span_quantity(profile, i, :rails)
}

pub fn price(profile: Profile) -> Bill {
  claim is_price_of(result, profile)

  // Using the spoil makes no line dearer.
  claim result.total <= range_list(0, profile.spans.size).sum(i => cost_without_spoil(profile, i))

  // No embankment is left short of earth, and none that's bought is dumped.
  spec supply = result.quantity_of(:cutting) + result.quantity_of(:bought_earth)
  claim supply >= result.quantity_of(:embankment)
  claim result.quantity_of(:bought_earth) == 0 or supply == result.quantity_of(:embankment)

  var bill = Bill {}
  for i, span in profile.spans {
    invariant covers(bill, profile, i, 0)
    invariant bill.total + bill.quantity_of(:embankment)
      <= range_list(0, i).sum(j => cost_without_spoil(profile, j))

    bill.charge(:section(span.section), job_at(profile.depth(i), span.length))
    bill.charge(:section(span.section), Job { work: :rails, quantity: span.length })
  }

  lack = bill.item(:embankment).quantity - bill.item(:cutting).quantity
  if lack > 0 {
    bill.charge(:bought_earth, Job { work: :bought_earth, quantity: lack })
  }

  bill
}
