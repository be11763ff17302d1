import test_tabs { BrowserTab, css, open_tab }
import ../acting { drag_map, run_to_the_mine }
import ../reading { figures, headline }
import ../rules/geometry { Point, distance, point }

with test_tabs

fn ring(tab: BrowserTab) -> Point {
  [x, y] = ["cx", "cy"].map(name => tab.attribute(css(".fault"), name)?.to_float() else -1.0)
    else panic("a place has two numbers")
  point(x, y)
}

// The line stays on the map to be mended, but it earns nothing and no train runs on it.
fn expect_refusal(tab: BrowserTab, reason: Str, pegs: Int) {
  expect tab.texts(css(".advice .danger")) == ["Refused: {reason}."]
  expect tab.count(css(".peg")) == pegs and tab.count(css(".earned")) == 0
  expect not tab.is_visible("Run the train")
  tab.press_in(css("#map"), "r")
  expect headline(tab) == "Refused: {reason}."
}

fn expect_acceptance(tab: BrowserTab) {
  expect headline(tab).starts_with("Accepted") and tab.is_visible("Run the train")
  expect tab.count(css(".fault")) == 0 and tab.count(css(".earned")) > 0
}

const doubled_back = "751-399-88.861-403-88.754-399-88.725-346-88.138-143-88"

test "a line with one track on top of another is refused, and the place is ringed" {
  tab = open_tab("/?line=santa_rosa.60.joined.{doubled_back}")
  expect_refusal(tab, "one track lies on top of another", 5)
  expect tab.texts(css(".advice p span")) == ["Drag the tracks apart at the red ring."]
  expect 751.0 < ring(tab).x < 861.0 and 395.0 < ring(tab).y < 407.0
  expect figures(tab, ".total") == [225_156]

  // It's saved like any other line, and judged afresh when it's opened.
  tab.reload()
  expect_refusal(tab, "one track lies on top of another", 5)
}

test "it's still refused with 5.9 m between the rails, unless it's too short anyway" {
  tab = open_tab("/?line=santa_rosa.34.joined.{doubled_back}")
  expect_refusal(tab, "one track lies on top of another", 5)

  tab.type("Posted gradient", "30")
  expect_refusal(tab, "too short for the climb", 5)
  expect tab.has_text(css(".advice p span"), "At 3.0% it needs 181 m more.")
  expect tab.count(css(".fault")) == 0
}

test "tracks that are 3.7 m different in height where they part are accepted" {
  tab = open_tab("/?line=santa_rosa.60.joined.580-210-60.120-190-60")
  expect_acceptance(tab)
  expect tab.is_visible("Vicuña and 2 wagons, 40 m") and figures(tab, ".total") == [655_499]
}

const hooked = "472-332-60.162-315-60.297-250-60"

test "a line with a kink of 79 degrees beside a switch is refused, and the place is ringed" {
  tab = open_tab("/?line=santa_rosa.60.joined.{hooked}.300-210-60")
  expect_refusal(tab, "the track bends too sharply", 4)
  expect tab.texts(css(".advice p span")) == ["Drag the pegs near the red ring to ease the bend."]
  expect distance(ring(tab), point(289.0, 243.0)) < 1.0
  expect figures(tab, ".total") == [470_712]
}

test "a kink is reported before a line that's too short, or unfinished" {
  short = open_tab("/?line=santa_rosa.20.joined.{hooked}.300-210-60")
  expect_refusal(short, "the track bends too sharply", 4)

  open = open_tab("/?line=santa_rosa.60.open.{hooked}.300-210-60.400-207-60", browser: "phone")
  expect_refusal(open, "the track bends too sharply", 5)
  expect open.count(css(".fault")) == 1
}

test "a kink of 64 degrees is refused, and is mended by dragging its peg until it's 52" {
  tab = open_tab("/?line=santa_rosa.60.joined.{hooked}.300-190-60")
  expect_refusal(tab, "the track bends too sharply", 4)

  drag_map(tab, [(300.0, 190.0), (320.0, 200.0)])
  expect_acceptance(tab)
  expect figures(tab, ".total") == [508_411]
}

test "rails that have overshot the mine are said to be above it" {
  tab = open_tab("/?line=santa_rosa.60.open.850-400-60.170-270-60.700-150-60.400-40-60")
  expect tab.texts(css(".advice p > *"))
    == ["The rails are 24 m above the mine.", "Click the mine to finish."]
}

test "a dead end that the map's edge leaves no room for is to be moved, and not lengthened" {
  move_it = "The mine wants 4 more. Move dead end 1 away from the map's edge."
  (first_peg, load, remark) = each(
    ("960-400-200", "2 wagons", move_it),
    // This one could grow from 40 m to 45 m, but a third wagon needs 52 m.
    ("955-400-40", "2 wagons", move_it),
    // The map has just the 40 m that a second wagon needs.
    ("960-400-30", "1 wagon", "The mine wants 5 more. Lengthen the shortest dead end."),
  )
  tab = open_tab("/?line=santa_rosa.45.joined.{first_peg}.170-270-200")
  run_to_the_mine(tab, 20s)
  expect tab.texts(css(".advice p > *")) == ["Vicuña reached the mine with {load}.", remark]
}
