import test_tabs { css, open_tab, role }
import ../acting { draw_two_zigzags }
import ../storing { gradients, mountain_shown, open_with_saved, post }

with test_tabs

test "the page starts on the mountain that was last changed, in whichever tab" {
  (tab, other) = (open_tab("/"), open_tab("/"))
  post(tab, :infiernillo, 50)
  post(other, :nevado, 50)
  expect mountain_shown(open_tab("/")) == "nevado"
  tab.click("Undo")
  tab.click("Santa Rosa")
  tab.reload()
  expect mountain_shown(tab) == "infiernillo"
}

// `stet accept` doesn't record a key that's put together, so this holds the page to these.
test "each mountain's line is read from its own key" {
  tab = open_with_saved([
    ("zigzag.plan.santa_rosa", `{"mountain":"santa_rosa","gradient":31}`),
    ("zigzag.plan.infiernillo", `{"mountain":"infiernillo","gradient":32}`),
    ("zigzag.plan.nevado", `{"mountain":"nevado","gradient":33}`),
  ])
  expect gradients(tab) == ["31", "32", "33"]
}

test "a line that there was no room for is saved at the next change, on any mountain" {
  tab = open_tab("/")
  tab.set_storage_full(true)
  post(tab, :santa_rosa, 50)
  expect tab.has_text(role(:alert), "couldn't be saved")
  tab.set_storage_full(false)
  post(tab, :nevado, 30)
  tab.reload()
  expect gradients(tab) == ["50", "40", "30"]
}

test "trying again doesn't erase what another tab has saved on that mountain meanwhile" {
  tab = open_tab("/")
  tab.set_storage_full(true)
  post(tab, :santa_rosa, 50)
  tab.set_storage_full(false)
  post(open_tab("/"), :santa_rosa, 25)
  post(tab, :nevado, 30)
  tab.reload()
  expect gradients(tab) == ["25", "40", "30"]
}

test "drawing goes on when the browser has no room to save" {
  tab = open_tab("/")
  tab.set_storage_full(true)
  draw_two_zigzags(tab)
  expect tab.count(css(".peg")) == 2
}
