import test_tabs { BrowserTab, css, wait }
import ../storing { one_peg, open_with_saved }

with test_tabs

// Opens the page with this button showing, in a dialog or a toast.
fn bring_up(button: Str, width: Int, height: Int, browser: Str) -> BrowserTab {
  saved = if button is "OK" | "Dismiss" { "" } else { one_peg }
  address = if button is "Keep mine" | "Open it" {
    "/?line=santa_rosa.40.open.600-420-60"
  } else {
    "/"
  }

  tab = open_with_saved([("zigzag.plans", saved)], address: address, browser: browser)
  tab.resize(width, height)
  tab.set_frame_rate(4)
  if button == "Back to the map" { tab.click("Help") }
  wait(1s)
  tab.hover(button)
  tab
}

// Presses where the button's middle is at first, whatever comes to be there.
fn press(tab: BrowserTab, button: Str, times: Int, is_finger: Bool) {
  (box, page) = (tab.bounding_box(button), tab.bounding_box(css("html")))
  for i in 0..times {
    (target, x, y) = if i == 0 {
      (Text(button), box.width / 2.0, box.height / 2.0)
    } else {
      (css("html"), box.x + box.width / 2.0 - page.x, box.y + box.height / 2.0 - page.y)
    }

    if is_finger {
      // A finger seldom comes down twice in just the same place.
      tab.finger_down(target, x + F64(i) * 12.0, y)
      tab.finger_up()
    } else {
      tab.point_at(target, x, y)
      tab.pointer_down()
      tab.pointer_up()
    }

    wait(300ms)
  }

  wait(1s)
  tab.hover(css("h1"))
}

test "two presses on a button that closes something do just what one does, whatever is behind it" {
  set_time_limit(120s)
  button = each("Keep mine", "Open it", "Back to the map", "OK", "Dismiss")
  (width, height, is_finger) = each((1440, 600, false), (390, 700, true))
  [once, twice] = [1, 2].map(times => {
    tab = bring_up(button, width, height, "pressed {times}")
    press(tab, button, times, is_finger)
    expect not tab.is_visible(button)
    tab.screen()
  }) else panic("there are two tabs")

  expect twice == once
}
