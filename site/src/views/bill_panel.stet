// The itemized bill. Its colors are the key to the map's, so bought earth has none.
import fields
import extra/data_table
import widgets/tabs
import ../rules/bill { Bill }
import ../rules/earthworks { Work }
import ../words

table Breakdown | title: Str {
  by_work       | "By work"
  by_section    | "By section"
}

pub view BillPanel(charges: Bill) {
  var breakdown = Breakdown.by_work

  <section class="bill" aria-label="The bill">
    <header>
      <h2>"The bill"</h2>
      <tabs.Tabs
        id="bill"
        aria-label="Itemize"
        items={Breakdown.all}
        selected={@breakdown}
        on.select={@breakdown = value}
      >
        view label(choice) { {choice.title} }
      </tabs.Tabs>
    </header>
    <tabs.Panel id="bill" class="items">
      match @breakdown {
        :by_work => <WorkTable charges={charges}/>
        :by_section => <SectionTable charges={charges}/>
      }
    </tabs.Panel>
    <p class="total">"Total " <strong>{words.dollars(charges.total)}</strong></p>
  </section>
}

data WorkRow { work: Work, quantity: Int, rate: Int, cost: Int }
WorkRow is fields.Fields

const work_columns = [
  data_table.column("work", "Work", sortable: false),
  data_table.column("quantity", "Quantity", sortable: false, numeric: true),
  data_table.column("rate", "Rate", sortable: false, numeric: true),
  data_table.column("cost", "Cost", sortable: false, numeric: true),
]

view WorkTable(charges: Bill) {
  live rows = Work.all.map(work => {
    item = charges.item(work)
    WorkRow { work, quantity: item.quantity, rate: work.rate, cost: item.cost }
  })

  live table = data_table.table(@rows, row => row.work.name, work_columns)

  <data_table.Table table={@table} class="works" label="Costs by work" cards={false}>
    view cell(row, field) {
      match field {
        "work" => <span class="key {row.work.name}">{row.work.title}</span>
        "quantity" => "{row.quantity.with_commas()} {row.work.unit}"
        "rate" => "{words.dollars(row.rate)}"
        else => "{words.dollars(row.cost)}"
      }
    }
  </data_table.Table>
}

data SectionRow { section: Text, cost: Int }
SectionRow is fields.Fields

const section_columns = [
  data_table.column("section", "Section", sortable: false),
  data_table.column("cost", "Cost", numeric: true),
]

view SectionTable(charges: Bill) {
  live rows = charges.accounts.map((account, cost) => SectionRow { section: account.title(), cost })
  live table = data_table.table(@rows, row => row.section, section_columns, is_paged: false)

  <data_table.Table
    table={@table}
    label="Costs by section"
    empty="No track has been laid yet."
    cards={false}
    style.max-height="20rem"
  >
    view cell(row, field) {
      if field == "section" { {row.section} } else { {words.dollars(row.cost)} }
    }
  </data_table.Table>
}
