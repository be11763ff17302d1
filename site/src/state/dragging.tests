// Whatever is dragged, and whatever interrupts it, the drag leaves no trace.
import json
import test_tabs { BrowserTab, css, open_tab }
import ../acting { click_map, draw_two_zigzags, hold_and_move }
import ../reading { figures, has_peg }
import ../rules/geometry { point }
import ../rules/plan { Plan }
import ../rules/samples { open_zigzag_line, plan_in, zigzag_line }
import ../rules/survey { Survey }

with test_tabs

// The zigzag line, with a peg before it that can be selected while another is dragged.
const three_pegs = "santa_rosa.40.open.400-450-60.850-400-60.170-270-60"

type Hand = mouse | finger
type Grip = peg | buffer | track | ground | gradient_slider | stub_slider

// The element that's dragged on, and from where to where, on the zigzag line.
fn path_of(grip: Grip) -> (Str, (F64, F64), (F64, F64)) {
  match grip {
    :peg => ("#map", (850.0, 400.0), (800.0, 430.0))
    :buffer => ("#map", (915.0, 400.0), (960.0, 400.0))
    :track => ("#map", (510.0, 335.0), (500.0, 370.0))
    :ground => ("#map", (300.0, 200.0), (600.0, 150.0))
    :gradient_slider => ("[aria-label='Posted gradient']", (50.0, 8.0), (90.0, 8.0))
    :stub_slider => ("[aria-label='Dead end 1']", (20.0, 8.0), (50.0, 8.0))
  }
}

// Begins a drag, and doesn't let go.
fn take_hold(tab: BrowserTab, hand: Hand, grip: Grip) {
  (selector, from, to) = path_of(grip)
  match hand {
    :mouse => {
      tab.point_at(css(selector), from.0, from.1)
      tab.pointer_down()
      tab.point_at(css(selector), to.0, to.1)
    }
    :finger => {
      tab.finger_down(css(selector), from.0, from.1)
      tab.finger_move(css(selector), to.0, to.1)
    }
  }
}

// Presses the key in the middle of a drag, and then drags on and lets go.
fn interrupt(tab: BrowserTab, hand: Hand, grip: Grip, key: Str) {
  before = figures(tab, ".total")
  take_hold(tab, hand, grip)
  expect figures(tab, ".total") != before
  tab.press(key)

  (selector, _, to) = path_of(grip)
  match hand {
    :mouse => {
      tab.point_at(css(selector), to.0 + 9.0, to.1)
      tab.pointer_up()
    }
    :finger => {
      tab.finger_move(css(selector), to.0 + 9.0, to.1)
      tab.finger_up()
    }
  }
}

fn expect_shown_and_saved(tab: BrowserTab, plan: Plan) {
  expect figures(tab, ".total") == [Survey(plan).bill.total]
  expect tab.stored(:local, "zigzag.plan.santa_rosa") == json.encode(plan)
}

type Ending = lift | interruption | escape

test "however a gesture ends, the line that's shown is the one that's saved" {
  set_time_limit(120s)
  tab = open_tab("/?line={open_zigzag_line}")
  before = figures(tab, ".total")
  take_hold(tab, :finger, each(Grip.all))
  during = figures(tab, ".total")
  expect during != before

  ending = each(Ending.all)
  if ending == :escape { tab.press("escape") }
  if ending == :interruption { tab.cancel_touch() } else { tab.finger_up() }

  expected = if ending == :lift { during } else { before }
  expect figures(tab, ".total") == expected
  tab.reload()
  expect figures(tab, ".total") == expected
}

test "a touch that's interrupted puts its peg back" {
  tab = open_tab("/")
  draw_two_zigzags(tab)
  tab.finger_down(css("#map"), 850.0, 400.0)
  tab.finger_move(css("#map"), 700.0, 450.0)
  expect not has_peg(tab, 850, 400)
  tab.cancel_touch()
  expect has_peg(tab, 850, 400)
}

test "a slide that's interrupted puts its slider back" {
  tab = open_tab("/")
  slider = css("[aria-label='Posted gradient']")
  box = tab.bounding_box(slider)
  tab.finger_down(slider, box.width * 0.5, box.height / 2.0)
  tab.finger_move(slider, box.width, box.height / 2.0)
  expect tab.value(slider) == "60"
  tab.cancel_touch()
  expect tab.value(slider) == "40"
}

test "a key cancels any drag for good, and acts on the line as it was before" {
  set_time_limit(120s)
  (hand, grip) = (each(Hand.all), each(Grip.all))
  line = three_pegs.replace("open", if grip == :ground { "open" } else { "joined" })
  plan = plan_in(line)
  tab = open_tab("/?line={line}")
  tab.set_frame_rate(4)
  tab.type("Posted gradient", "41")
  for key in ["ctrl+z", "ctrl+shift+z", "ctrl+z", "escape", "r"] {
    interrupt(tab, hand, grip, key)
    expect_shown_and_saved(tab, Plan {
      ..plan,
      gradient: if key == "ctrl+shift+z" { 41 } else { 40 },
    })
  }

  expect tab.count(css("#map .engine")) == if plan.is_joined { 1 } else { 0 }

  for (key, changed) in [
    ("delete", plan.after(:remove(0))),
    ("backspace", plan.after(:remove(0))),
    ("left", plan.after(:move(0, point(395.0, 450.0)))),
    ("shift+down", plan.after(:move(0, point(400.0, 475.0)))),
  ] {
    click_map(tab, 400.0, 450.0)
    interrupt(tab, hand, grip, key)
    expect_shown_and_saved(tab, changed)
    tab.click("Undo")
    expect_shown_and_saved(tab, plan)
  }
}

test "Escape cancels a drag for good" {
  tab = open_tab("/")
  draw_two_zigzags(tab)
  hold_and_move(tab, [(850.0, 400.0), (880.0, 430.0)])
  tab.press("escape")
  tab.point_at(css("#map"), 700.0, 450.0)
  tab.pointer_up()
  expect has_peg(tab, 850, 400)
}

test "undoing the peg that's being dragged ends the drag" {
  tab = open_tab("/")
  tab.click("Show an example")
  hold_and_move(tab, [(850.0, 400.0), (880.0, 430.0)])
  tab.press("ctrl+z")
  tab.point_at(css("#map"), 700.0, 450.0)
  tab.pointer_up()
  expect tab.count(css(".peg")) == 0
}

test "R cancels a peg's drag, and so does Delete, which removes the peg that's selected" {
  tab = open_tab("/?line={three_pegs}")
  hold_and_move(tab, [(850.0, 400.0), (750.0, 380.0)])
  tab.press("r")
  tab.point_at(css("#map"), 700.0, 370.0)
  tab.pointer_up()
  expect has_peg(tab, 400, 450) and has_peg(tab, 850, 400) and has_peg(tab, 170, 270)

  click_map(tab, 400.0, 450.0)
  hold_and_move(tab, [(850.0, 400.0), (750.0, 380.0)])
  tab.press("delete")
  tab.pointer_up()
  expect has_peg(tab, 850, 400) and has_peg(tab, 170, 270) and tab.count(css(".peg")) == 2
}

test "a key cancels a drag even if its own change is refused" {
  line = "santa_rosa.40.open.170-490-60.850-400-60.170-270-60"
  tab = open_tab("/?line={line}")
  click_map(tab, 170.0, 490.0)
  interrupt(tab, :mouse, :peg, "left")
  expect tab.is_visible("A stretch of track has to be at least 40 m long.")
  expect_shown_and_saved(tab, plan_in(line))
}

// Takes a slider's thumb to its right-hand end, without letting go.
fn hold_at_most(tab: BrowserTab, slider: Str) {
  box = tab.bounding_box(slider)
  tab.point_at(slider, box.width / 2.0, box.height / 2.0)
  tab.pointer_down()
  tab.point_at(slider, box.width, box.height / 2.0)
}

test "Escape cancels a slider's drag for good, and the next drag counts" {
  tab = open_tab("/?line={zigzag_line}")
  for (slider, setting) in [("Posted gradient", "40"), ("Dead end 1", "60")] {
    hold_at_most(tab, slider)
    expect tab.value(slider) != setting
    tab.press("escape")
    tab.point_at(slider, 60.0, 8.0)
    expect tab.value(slider) == setting
    tab.pointer_up()
    expect tab.value(slider) == setting and figures(tab, ".total") == [146_178]
  }

  hold_at_most(tab, "Posted gradient")
  tab.press("escape")
  tab.pointer_up()
  tab.reload()
  expect tab.value("Posted gradient") == "40" and figures(tab, ".total") == [146_178]

  hold_at_most(tab, "Posted gradient")
  tab.press("escape")
  tab.pointer_up()
  hold_at_most(tab, "Posted gradient")
  tab.pointer_up()
  expect tab.value("Posted gradient") == "60" and figures(tab, ".total") == [75_132]
}

test "a slider's own keys cancel its drag too, and work again once it's let go" {
  tab = open_tab("/?line={open_zigzag_line}")
  for key in ["left", "home", "pageup"] {
    interrupt(tab, :mouse, :gradient_slider, key)
    expect_shown_and_saved(tab, plan_in(open_zigzag_line))
  }

  tab.press("right")
  expect_shown_and_saved(tab, plan_in(open_zigzag_line).after(:set_gradient(41)))
}

test "Enter at the crosshair cancels a drag, and sets its peg on the line as it was" {
  tab = open_tab("/?line={open_zigzag_line}")
  hold_and_move(tab, [(510.0, 335.0), (500.0, 370.0)])
  tab.press("shift+up")
  expect has_peg(tab, 500, 370)
  tab.press("enter")
  tab.pointer_up()
  expect_shown_and_saved(tab, plan_in("{open_zigzag_line}.170-220-60"))
}

test "a slider that's moved during a finger's drag on the map saves only its own change" {
  tab = open_tab("/?line={open_zigzag_line}")
  take_hold(tab, :finger, :peg)
  match each(["keys", "mouse"]) {
    "keys" => tab.press_in("Posted gradient", "end")
    else => {
      tab.point_at("Posted gradient", tab.bounding_box("Posted gradient").width - 2.0, 8.0)
      tab.pointer_down()
      tab.pointer_up()
    }
  }

  tab.finger_up()
  expect_shown_and_saved(tab, plan_in(open_zigzag_line).after(:set_gradient(60)))
}

test "with no peg selected, Delete and the arrows leave a drag alone" {
  tab = open_tab("/?line={three_pegs}")
  hold_and_move(tab, [(850.0, 400.0), (750.0, 380.0)])
  for key in ["delete", "left"] { tab.press(key) }
  tab.point_at(css("#map"), 700.0, 370.0)
  tab.pointer_up()

  dragged = plan_in("santa_rosa.40.open.400-450-60.700-370-60.170-270-60")
  expect_shown_and_saved(tab, dragged)
  tab.reload()
  expect dragged.pegs.all(peg => has_peg(tab, peg.x, peg.y)) and tab.count(css(".peg")) == 3
}

test "an arrow moves the selected peg while a slider is held, but only the map has a crosshair" {
  tab = open_tab("/?line={open_zigzag_line}")
  click_map(tab, 170.0, 270.0)
  tab.press("left")
  expect has_peg(tab, 165, 270) and tab.count(css(".crosshair")) == 1

  interrupt(tab, :mouse, :gradient_slider, "left")
  expect has_peg(tab, 160, 270) and tab.count(css(".crosshair")) == 0
}
