import test_tabs { BrowserTab, css, open_blank_tab, open_tab }
import ../acting { click_map, draw_two_zigzags }
import ../reading { figures }
import ../rules/samples { plan_in }
import ../rules/survey { Survey }

with test_tabs

test "with no track, there's nothing to pay" {
  tab = open_tab("/")
  expect tab.texts(css(".bill tbody tr")) == [
    "Cuttings 0 m³ $3 $0",
    "Embankments 0 m³ $1 $0",
    "Bought earth 0 m³ $1 $0",
    "Tunnels 0 m $700 $0",
    "Viaducts 0 m $500 $0",
    "Rails 0 m $20 $0",
  ]
  expect figures(tab, ".total") == [0]
  tab.click("By section")
  expect tab.is_visible("No track has been laid yet.")
}

test "straight up the mountain is a cutting and then a tunnel" {
  tab = open_tab("/")
  click_map(tab, 310.0, 250.0)

  // The ground is 12 m above the rails a third of the way along these 300 m.
  quantities = figures(tab, ".bill td:nth-child(2)")
  expect quantities[0] > 0 and quantities[1..] == [0, 0, 200, 0, 300]
}

test "the items that are shown add up to the total that's shown, either way" {
  tab = open_tab("/")
  draw_two_zigzags(tab)
  quantities = figures(tab, ".bill td:nth-child(2)")
  costs = figures(tab, ".bill td:nth-child(4)")
  for i, rate in [3, 1, 1, 700, 500, 20] { expect costs[i] == quantities[i] * rate }
  expect quantities[5] == 2196 and figures(tab, ".total") == [costs.sum()]

  tab.click("By section")
  expect tab.texts(css(".bill td:nth-child(1)"))
    == ["Leg 1", "Dead end 1", "Leg 2", "Dead end 2", "Leg 3", "Bought earth"]
  expect figures(tab, ".bill td:nth-child(2)").sum() == costs.sum()
}

test "each row shows its own cost, on a line that has every kind of work" {
  line = "nevado.40.open.520-440-80.144-376-80.540-350-80.855-289-80"
  tab = open_tab("/?line={line}")
  bill = Survey(plan_in(line)).bill
  items = Work.all.map(work => bill.items.get(work) else panic("the line has none of that work"))
  expect figures(tab, ".bill td:nth-child(2)") == items.map(item => item.quantity)
  expect figures(tab, ".bill td:nth-child(4)") == items.map(item => item.cost)

  tab.click("By section")
  expect tab.texts(css(".bill td:nth-child(1)")) == bill.accounts.keys().map(key => key.title())
  expect figures(tab, ".bill td:nth-child(2)") == bill.accounts.values()
  expect figures(tab, ".total") == [bill.total]
}

test "bought earth has a row under the embankments, which stays when the cuttings give enough" {
  tab = open_tab("/?line=santa_rosa.40.open.850-400-60")
  expect tab.texts(css(".bill tbody tr")) == [
    "Cuttings 1,037 m³ $3 $3,111",
    "Embankments 2,320 m³ $1 $2,320",
    "Bought earth 1,283 m³ $1 $1,283",
    "Tunnels 0 m $700 $0",
    "Viaducts 0 m $500 $0",
    "Rails 725 m $20 $14,500",
  ]
  expect figures(tab, ".total") == [21_214]
  expect tab.count(css(".bill .bought_earth")) == 1 and tab.count(css(".board .bought_earth")) == 0

  tab.type("Posted gradient", "20")
  expect tab.texts(css(".bill tbody tr"))[..3]
    == ["Cuttings 5,145 m³ $3 $15,435", "Embankments 2,658 m³ $1 $2,658", "Bought earth 0 m³ $1 $0"]
  expect figures(tab, ".total") == [32_593]
}

test "by section, bought earth has a row after the line's own, if there's any" {
  tab = open_tab("/?line=santa_rosa.40.open.850-400-60")
  tab.click("By section")
  expect tab.texts(css(".bill tbody tr")) == ["Leg 1 $19,931", "Bought earth $1,283"]
  tab.type("Posted gradient", "20")
  expect tab.texts(css(".bill tbody tr")) == ["Leg 1 $32,593"]
}

// No cell cuts off its text or reaches past the bill's sides, and nothing has to be swiped.
fn expect_whole_figures(tab: BrowserTab) {
  expect not tab.overflows_horizontally(css("html, .bill, .bill [role='region'], .bill td, .total"))
  bill = tab.bounding_box(css(".bill"))
  for cell in tab.bounding_boxes(css(".bill td")) {
    expect bill.x <= cell.x and cell.x + cell.width <= bill.x + bill.width
  }
}

test "on a narrow phone, each cost shows whole" {
  tab = open_tab("/?line=nevado.20.open.500-100-60.900-60-60.100-40-60")
  tab.resize(320, 700)
  expect figures(tab, ".bill td:nth-child(4)") == [17_844, 0, 0, 1_234_800, 0, 37_480]
  expect figures(tab, ".total") == [1_290_124]
  expect_whole_figures(tab)
}

test "the longest figures show whole at every width, by work and by section" {
  set_time_limit(120s)
  tab = open_blank_tab()
  if each(false, true) { tab.add_touch_screen() }

  // All 80 pegs, to and fro across the map. Most are beside a slope, and the rest under the peak.
  pegs = List.filled_by(80, i => match (i < 52, i % 2) {
    (true, 0) => "30-400-200"
    (true, _) => "970-330-200"
    (false, 0) => "30-30-200"
    (false, _) => "970-30-200"
  })

  tab.visit("/?line=nevado.20.open.{pegs.join(".")}")
  expect figures(tab, ".bill td:nth-child(2)").any(figure => figure >= 1_000_000)
  expect figures(tab, ".bill td:nth-child(4)").any(figure => figure >= 10_000_000)

  for breakdown in ["By work", "By section"] {
    tab.click(breakdown)
    for width in [320, 345, 360, 370, 375, 385, 390, 412, 600, 1060, 1440] {
      tab.resize(width, 800)
      expect_whole_figures(tab)
    }
  }
}
