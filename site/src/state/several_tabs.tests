// Tabs that share one browser's storage, whether they take turns or act at the same moment.
import random
import test_tabs { BrowserTab, css, open_blank_tab, open_tab }
import ../acting { click_map, draw_two_zigzags, hold_and_move }
import ../reading { has_peg }
import ../rules/mountains { Mountain }

with test_tabs

test "another tab's change ends a drag here, and can't be undone from here" {
  tab = open_tab("/")
  draw_two_zigzags(tab)
  other = open_tab("/")
  hold_and_move(tab, [(850.0, 400.0), (880.0, 430.0)])
  other.click("Clear")
  tab.point_at(css("#map"), 700.0, 450.0)
  tab.pointer_up()
  expect tab.count(css(".peg")) == 0 and other.count(css(".peg")) == 0 and tab.is_disabled("Undo")
}

test "a click or a drag goes on though another tab saves another mountain in the middle of it" {
  tab = open_tab("/")
  hold_and_move(tab, [(400.0, 450.0)])
  other = open_tab("/?line=nevado.40.open.500-440-60")
  tab.pointer_up()
  expect has_peg(tab, 400, 450)

  hold_and_move(tab, [(400.0, 450.0), (450.0, 430.0)])
  other.click("Clear")
  tab.pointer_up()
  expect has_peg(tab, 450, 430)
}

test "a line that's been cleared can be brought back, though a link was opened on another mountain" {
  tab = open_tab("/")
  tab.click("Show an example")
  tab.click("Clear")
  other = open_tab("/?line=nevado.40.open.700-400-60")
  expect tab.is_enabled("Undo")
  tab.click("Undo")
  expect has_peg(tab, 850, 400) and has_peg(other, 700, 400)
}

type Deed = post | undo | redo

// The gradients that one tab can go back and forward to, on one mountain.
data Memory { past: List<Int> = [], future: List<Int> = [] }

fn expect_as_left(tab: BrowserTab, posted: Int, memory: Memory) {
  expect tab.value("Posted gradient") == "{posted}"
  expect tab.is_enabled("Undo") == (memory.past != [])
  expect tab.is_enabled("Redo") == (memory.future != [])
}

// Does one deed on the mountain that's shown, and returns the gradient that's posted afterward.
fn take_turn(tab: BrowserTab, before: Int, edit memory: Memory, edit rng: random.Rng) -> Int {
  expect_as_left(tab, before, memory)
  var posted = before
  gradient = rng.between(20, 60)
  match Deed.all[rng.below(3)] {
    :post => if gradient != before {
      tab.type("Posted gradient", "{gradient}")
      posted = gradient
      memory = Memory { past: memory.past + [before] }
    }
    :undo => if memory.past.pop() is some(earlier) {
      tab.click("Undo")
      posted = earlier
      memory.future.push(before)
    }
    :redo => if memory.future.pop() is some(later) {
      tab.click("Redo")
      posted = later
      memory.past.push(before)
    }
  }

  expect_as_left(tab, posted, memory)
  posted
}

// Drawing a mountain is slow, so this takes a few long sessions and not many short ones.
test "Undo and Redo last until another tab changes that same mountain" {
  set_time_limit(120s)
  var rng = random.new(each(0..3))
  tabs = [open_tab("/"), open_tab("/")]
  var posted = [40, 40]
  var memories = Map<(Int, Int), Memory>()
  for _ in 0..50 {
    (who, which) = (rng.below(2), rng.below(2))
    tab = tabs[who]
    tab.click(Mountain.all[which].title)
    before = copy posted[which]
    edit memory = memories.get_or_insert((who, which), Memory {})
    posted[which] = take_turn(tab, before, edit memory, edit rng)
    if posted[which] != before { memories[(1 - who, which)] = Memory {} }
  }
}

// Chromium gives each tab its own copy of the storage, and passes each write on to the others a
// little later. To hold that moment open, each of these tabs is in a browser of its own.
fn tabs_out_of_step(count: Int) -> List<BrowserTab> {
  List.filled_by(count, i => open_blank_tab(browser: "copy {i}"))
}

fn stored_in(tab: BrowserTab) -> Map<Text, Text?> {
  Map.of(tab.stored_keys(:local), key => (key, tab.stored(:local, key)))
}

// Each tab does its part without hearing the others. Then all hear every write, and where two wrote
// under one key, the later tab's stands.
fn at_once(tabs: [BrowserTab], act: fn(Int)) {
  var writes = Map<Text, Text?>()
  for who, tab in tabs {
    before = stored_in(tab)
    act(who)
    for key, text in stored_in(tab) {
      if before.get(key) != some(text) { writes[key] = text }
    }
  }

  for tab in tabs {
    for key, text in writes {
      if tab.stored(:local, key) != text { tab.store(:local, key, text) }
    }
  }
}

const all_at_30 = `{"plans":[{"mountain":"nevado","gradient":30},{"mountain":"infiernillo","gradient":30},{"mountain":"santa_rosa","gradient":30}]}`

test "whatever tabs do at once on different mountains, no line and no Undo is lost" {
  set_time_limit(120s)
  (seed, old_text, first_posted) = each((1, none, 40), (2, some(all_at_30), 30))
  var rng = random.new(seed)
  tabs = tabs_out_of_step(3)
  for tab in tabs {
    tab.store(:local, "zigzag.plans", old_text)
    tab.visit("/")
  }

  var posted = List.filled(3, first_posted)
  var memories = Map<(Int, Int), Memory>()
  var places = [0, 1, 2]
  for _ in 0..20 {
    if rng.chance(0.3) { rng.shuffle(edit places) }
    at_once(tabs, who => {
      which = places[who]
      tabs[who].click(Mountain.all[which].title)
      before = copy posted[which]
      edit memory = memories.get_or_insert((who, which), Memory {})
      posted[which] = take_turn(tabs[who], before, edit memory, edit rng)
      for other in 0..3 {
        if other != who and posted[which] != before { memories[(other, which)] = Memory {} }
      }
    })
  }

  fresh = open_tab("/", browser: "copy 0")
  for which, place in Mountain.all {
    fresh.click(place.title)
    expect_as_left(fresh, posted[which], Memory {})
  }
}

test "three links that are opened at once are all shown, and all saved" {
  lines = [(Mountain.santa_rosa, 600, 420), (:infiernillo, 400, 450), (:nevado, 500, 440)]
  tabs = tabs_out_of_step(3)
  at_once(tabs, who => {
    (place, x, y) = lines[who]
    tabs[who].visit("/?line={place.name}.40.open.{x}-{y}-60")
  })

  fourth = open_tab("/", browser: "copy 0")
  for who, (place, x, y) in lines {
    fourth.click(place.title)
    expect has_peg(tabs[who], x, y) and has_peg(fourth, x, y) and fourth.count(css(".peg")) == 1
  }
}

test "a peg that's set while a link is loading elsewhere is kept, and so is its Undo" {
  tabs = tabs_out_of_step(2)
  tab = tabs[0]
  tab.visit("/")
  at_once(tabs, who => if who == 0 { click_map(tab, 400.0, 450.0) })
  at_once(tabs, who => if who == 0 {
    click_map(tab, 700.0, 420.0)
  } else {
    tabs[1].visit("/?line=nevado.40.open.500-440-60")
  })

  expect has_peg(tab, 400, 450) and has_peg(tab, 700, 420) and has_peg(tabs[1], 500, 440)
  tab.click("Undo")
  expect has_peg(tab, 400, 450) and tab.count(css(".peg")) == 1
  tab.click("Undo")
  expect tab.count(css(".peg")) == 0
}
