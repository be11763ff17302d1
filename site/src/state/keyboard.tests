import test_tabs { BrowserTab, css, open_tab }
import ../acting { click_map, draw_two_zigzags, hold_and_move }
import ../reading { figures, has_peg, headline }

with test_tabs

test "a peg can be laid, moved, removed and brought back with keys alone" {
  tab = open_tab("/")
  tab.focus(css("#map"))
  for key in ["shift+right", "shift+right", "up", "enter"] { tab.press(key) }
  expect has_peg(tab, 230, 480)
  for key in ["enter", "left", "down"] { tab.press(key) }
  expect has_peg(tab, 225, 485)
  tab.press("delete")
  expect tab.count(css(".peg")) == 0
  tab.press("ctrl+z")
  expect has_peg(tab, 225, 485)
}

test "Escape cancels a drag for good" {
  tab = open_tab("/")
  draw_two_zigzags(tab)
  hold_and_move(tab, [(850.0, 400.0), (880.0, 430.0)])
  tab.press("escape")
  tab.point_at(css("#map"), 700.0, 450.0)
  tab.pointer_up()
  expect has_peg(tab, 850, 400)
}

test "undoing the peg that's being dragged ends the drag" {
  tab = open_tab("/")
  tab.click("Show an example")
  hold_and_move(tab, [(850.0, 400.0), (880.0, 430.0)])
  tab.press("ctrl+z")
  tab.point_at(css("#map"), 700.0, 450.0)
  tab.pointer_up()
  expect tab.count(css(".peg")) == 0
}

// Takes a slider's thumb to its right-hand end, without letting go.
fn hold_at_most(tab: BrowserTab, slider: Str) {
  box = tab.bounding_box(slider)
  tab.point_at(slider, box.width / 2.0, box.height / 2.0)
  tab.pointer_down()
  tab.point_at(slider, box.width, box.height / 2.0)
}

test "Escape cancels a slider's drag for good, and the next drag counts" {
  tab = open_tab("/?line=santa_rosa.40.joined.850-400-60.170-270-60")
  for (slider, setting) in [("Posted gradient", "40"), ("Dead end 1", "60")] {
    hold_at_most(tab, slider)
    expect tab.value(slider) != setting
    tab.press("escape")
    tab.point_at(slider, 60.0, 8.0)
    expect tab.value(slider) == setting
    tab.pointer_up()
    expect tab.value(slider) == setting and figures(tab, ".total") == [146_178]
  }

  hold_at_most(tab, "Posted gradient")
  tab.press("escape")
  tab.pointer_up()
  tab.reload()
  expect tab.value("Posted gradient") == "40" and figures(tab, ".total") == [146_178]

  hold_at_most(tab, "Posted gradient")
  tab.press("escape")
  tab.pointer_up()
  hold_at_most(tab, "Posted gradient")
  tab.pointer_up()
  expect tab.value("Posted gradient") == "60" and figures(tab, ".total") == [75_132]
}

test "R cancels a peg's drag, and so does Delete, which removes the peg that's selected" {
  tab = open_tab("/?line=santa_rosa.40.open.400-450-60.850-400-60.170-270-60")
  hold_and_move(tab, [(850.0, 400.0), (750.0, 380.0)])
  tab.press("r")
  tab.point_at(css("#map"), 700.0, 370.0)
  tab.pointer_up()
  expect has_peg(tab, 400, 450) and has_peg(tab, 850, 400) and has_peg(tab, 170, 270)

  click_map(tab, 400.0, 450.0)
  hold_and_move(tab, [(850.0, 400.0), (750.0, 380.0)])
  tab.press("delete")
  tab.pointer_up()
  expect has_peg(tab, 850, 400) and has_peg(tab, 170, 270) and tab.count(css(".peg")) == 2
}

test "R runs the train, but only on an accepted line" {
  tab = open_tab("/")
  tab.press("r")
  expect headline(tab) == "Click the map to lay track from the station."
  tab.click("Show an example")
  tab.press("r")
  expect headline(tab) == "Climbing leg 1 of 3."
}

test "the help describes this mountain's engine, and lists the keys" {
  tab = open_tab("/")
  tab.click("Infiernillo")
  tab.click("Help")
  expect tab.has_text(css("dialog"), "Puma is 20 m long")
    and tab.is_visible("Remove the selected peg")
  tab.click("Back to the map")
  expect tab.count(css("dialog")) == 0
}

test "the help says what track can't be built" {
  tab = open_tab("/")
  tab.click("Help")
  expect tab.has_text(css("dialog"), "the track that's laid bends more than 60° at once")
  expect tab.has_text(css("dialog"), "less than 2 m apart, their rails may differ in height by 4 m")
}
