// Whatever is dragged, and whatever interrupts it, the drag leaves no trace.
import json
import test_tabs { BrowserTab, css, open_tab }
import ../acting { click_map, hold_and_move }
import ../reading { figures, has_peg }
import ../rules/geometry { point }
import ../rules/plan { Plan }
import ../rules/samples { plan_in }
import ../rules/survey { Survey }
import ./desk { Grip, path_of }

with test_tabs

fn expect_shown_and_saved(tab: BrowserTab, plan: Plan) {
  expect figures(tab, ".total") == [Survey(plan).bill.total]
  expect tab.stored(:local, "zigzag.plan.santa_rosa") == json.encode(plan)
}

type Hand = mouse | finger

// Presses the key in the middle of a drag, and then drags on and lets go.
fn interrupt(tab: BrowserTab, hand: Hand, grip: Grip, key: Str) {
  (selector, from, to) = path_of(grip)
  before = figures(tab, ".total")
  match hand {
    :mouse => {
      tab.point_at(css(selector), from.0, from.1)
      tab.pointer_down()
      tab.point_at(css(selector), to.0, to.1)
    }
    :finger => {
      tab.finger_down(css(selector), from.0, from.1)
      tab.finger_move(css(selector), to.0, to.1)
    }
  }

  expect figures(tab, ".total") != before
  tab.press(key)
  match hand {
    :mouse => {
      tab.point_at(css(selector), to.0 + 9.0, to.1)
      tab.pointer_up()
    }
    :finger => {
      tab.finger_move(css(selector), to.0 + 9.0, to.1)
      tab.finger_up()
    }
  }
}

test "a key cancels any drag for good, and acts on the line as it was before" {
  set_time_limit(120s)
  (hand, grip) = (each(Hand.all), each(Grip.all))
  state = if grip == :ground { "open" } else { "joined" }
  line = "santa_rosa.40.{state}.400-450-60.850-400-60.170-270-60"
  plan = plan_in(line)
  tab = open_tab("/?line={line}")
  tab.set_frame_rate(4)
  tab.type("Posted gradient", "41")
  for key in ["ctrl+z", "ctrl+shift+z", "ctrl+z", "escape", "r"] {
    interrupt(tab, hand, grip, key)
    expect_shown_and_saved(tab, Plan {
      ..plan,
      gradient: if key == "ctrl+shift+z" { 41 } else { 40 },
    })
  }

  expect tab.count(css("#map .engine")) == if plan.is_joined { 1 } else { 0 }

  for (key, changed) in [
    ("delete", plan.after(:remove(0))),
    ("backspace", plan.after(:remove(0))),
    ("left", plan.after(:move(0, point(395.0, 450.0)))),
    ("shift+down", plan.after(:move(0, point(400.0, 475.0)))),
  ] {
    click_map(tab, 400.0, 450.0)
    interrupt(tab, hand, grip, key)
    expect_shown_and_saved(tab, changed)
    tab.click("Undo")
    expect_shown_and_saved(tab, plan)
  }
}

test "a key cancels a drag even if its own change is refused" {
  line = "santa_rosa.40.open.170-490-60.850-400-60.170-270-60"
  tab = open_tab("/?line={line}")
  click_map(tab, 170.0, 490.0)
  interrupt(tab, :mouse, :peg, "left")
  expect tab.is_visible("A stretch of track has to be at least 40 m long.")
  expect_shown_and_saved(tab, plan_in(line))
}

const two_pegs = "santa_rosa.40.open.850-400-60.170-270-60"

test "a slider's own keys cancel its drag too, and work again once it's let go" {
  tab = open_tab("/?line={two_pegs}")
  for key in ["left", "home", "pageup"] {
    interrupt(tab, :mouse, :gradient_slider, key)
    expect_shown_and_saved(tab, plan_in(two_pegs))
  }

  tab.press("right")
  expect_shown_and_saved(tab, plan_in(two_pegs).after(:set_gradient(41)))
}

test "Enter at the crosshair cancels a drag, and sets its peg on the line as it was" {
  tab = open_tab("/?line={two_pegs}")
  hold_and_move(tab, [(510.0, 335.0), (500.0, 370.0)])
  tab.press("shift+up")
  expect has_peg(tab, 500, 370)
  tab.press("enter")
  tab.pointer_up()
  expect_shown_and_saved(tab, plan_in("{two_pegs}.170-220-60"))
}

test "a slider that's moved during a finger's drag on the map saves only its own change" {
  tab = open_tab("/?line={two_pegs}")
  tab.finger_down(css("#map"), 850.0, 400.0)
  tab.finger_move(css("#map"), 800.0, 430.0)
  match each(["keys", "mouse"]) {
    "keys" => tab.press_in("Posted gradient", "end")
    else => {
      tab.point_at("Posted gradient", tab.bounding_box("Posted gradient").width - 2.0, 8.0)
      tab.pointer_down()
      tab.pointer_up()
    }
  }

  tab.finger_up()
  expect_shown_and_saved(tab, plan_in(two_pegs).after(:set_gradient(60)))
}
