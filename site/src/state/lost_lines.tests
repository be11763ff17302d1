// Saved text that can't be read: the notice that says so, and what becomes of the text.
import test_tabs { css, open_tab, wait }
import ../acting { click_map }
import ../reading { has_peg }
import ../storing {
  gradients, lost_lines, mountain_shown, one_peg, open_with_saved, post, together,
}

with test_tabs

const too_steep = `{"plans":[{"mountain":"santa_rosa","gradient":200}]}`

test "a first visit is told of no lost lines" { expect not open_tab("/").is_visible(lost_lines) }

test "saved text that posts too steep a gradient is ignored" {
  tab = open_with_saved([("zigzag.plans", too_steep)])
  expect tab.value("Posted gradient") == "40"
}

test "saved lines that can't be read are owned up to until a peg is set, and are set aside" {
  tab = open_with_saved([("zigzag.plans", too_steep)])
  expect tab.is_visible(lost_lines) and tab.count(css(".peg")) == 0

  click_map(tab, 500.0, 450.0)
  expect not tab.is_visible(lost_lines)
  expect tab.stored(:local, "zigzag.plans.unread") == too_steep

  tab.reload()
  expect has_peg(tab, 500, 450) and not tab.is_visible(lost_lines)
}

test "one mountain's unreadable line is owned up to, and is left alone until that one is changed" {
  set_time_limit(120s)
  text = each("", `{"mountain":"nevado","gradient":200}`, `{"mountain":"santa_rosa"}`)
  notice = "{lost_lines} That goes only for El Nevado."
  tab = open_with_saved([("zigzag.plans", together), ("zigzag.plan.nevado", text)])
  expect tab.is_visible(notice) and gradients(tab) == ["21", "22", "40"]

  post(tab, :santa_rosa, 50)
  expect not tab.is_visible(notice) and tab.stored(:local, "zigzag.plan.nevado") == text
  tab.reload()
  expect tab.is_visible(notice)

  post(open_tab("/"), :nevado, 50)
  expect not tab.is_visible(notice) and tab.stored(:local, "zigzag.plan.nevado.unread") == text
  tab.reload()
  expect not tab.is_visible(notice) and gradients(tab) == ["50", "22", "50"]
}

const own_peg = `{"mountain":"santa_rosa","pegs":[{"x":500,"y":450}]}`

type Encounter = on_opening | on_opening_a_link | while_open

test "however saved text is met, the page either has its lines or says that it hasn't" {
  set_time_limit(120s)
  (key, sound, notice) = each(
    ("zigzag.plan.santa_rosa", own_peg, "{lost_lines} That goes only for Santa Rosa."),
    ("zigzag.plans", one_peg, lost_lines),
  )
  text = each(
    sound,
    "",
    sound.first_bytes(40),
    sound.replace("santa_rosa", "everest"),
    sound.replace("500", "5000"),
    // A second line is too steep in the older form, and has no place under one mountain's key.
    sound.replace("450}]}", `450}]},{"mountain":"nevado","gradient":200}`),
  )
  encounter = each(Encounter.all)
  tab = match encounter {
    :on_opening => open_with_saved([(key, text)])
    :on_opening_a_link =>
      open_with_saved([(key, text)], address: "/?line=nevado.40.open.700-400-60")
    :while_open => {
      opened = open_with_saved([(key, sound)])
      opened.store(:local, key, text)
      opened
    }
  }

  // A page that's already open goes on with the lines that it last read.
  has_lines = text == sound or encounter == :while_open
  tab.click("Santa Rosa")
  expect has_peg(tab, 500, 450) == has_lines and tab.is_visible(notice) == not has_lines
}

type Response = dismiss | agree | post | post_with_no_room | draw_in_another_tab

test "the notice of lost lines stays until it's dismissed or a line is changed" {
  set_time_limit(120s)
  tab = open_with_saved([("zigzag.plans", too_steep)])
  tab.click("Infiernillo")
  for key in ["right", "escape", "ctrl+z", "r"] { tab.press_in(css("#map"), key) }
  wait(1h)
  expect tab.is_visible(lost_lines)

  response = each(Response.all)
  tab.set_storage_full(response == :post_with_no_room)
  match response {
    :dismiss => tab.click("Dismiss")
    :agree => tab.click("OK")
    :post | :post_with_no_room => tab.type("Posted gradient", "50")
    :draw_in_another_tab => open_tab("/").click("Show an example")
  }

  expect not tab.is_visible(lost_lines)
  tab.click("El Nevado")
  expect not tab.is_visible(lost_lines)

  // Whichever it was, the old text hasn't been destroyed.
  keys = ["zigzag.plans", "zigzag.plans.unread"]
  expect keys.any(key => tab.stored(:local, key) == too_steep)
}

test "a link that's opened in another tab doesn't take away the notice of lost lines" {
  tab = open_with_saved([("zigzag.plans", "")], address: "/?line=santa_rosa.40.open.600-420-60")
  _ = open_tab("/?line=nevado.40.open.500-440-60")
  expect tab.is_visible(lost_lines)
}

test "a line that's spoiled while the page is open stays, and is owned up to after a reload" {
  notice = "{lost_lines} That goes only for Santa Rosa."
  tab = open_tab("/?line=santa_rosa.40.open.500-450-60")
  tab.store(:local, "zigzag.plan.santa_rosa", "x")
  expect has_peg(tab, 500, 450) and not tab.screen().contains(lost_lines)

  tab.reload()
  expect tab.count(css(".peg")) == 0 and tab.is_visible(notice)
}

test "a link takes an unreadable line's place, which is set aside and owned up to once" {
  tab = open_with_saved([("zigzag.plan.nevado", "x")], address: "/?line=nevado.40.open.500-440-60")
  expect has_peg(tab, 500, 440) and tab.is_visible("{lost_lines} That goes only for El Nevado.")
  expect tab.stored(:local, "zigzag.plan.nevado.unread") == "x"

  tab.reload()
  expect has_peg(tab, 500, 440) and not tab.screen().contains(lost_lines)
}

test "the notice names both lost lines, and a last mountain that's unknown means Santa Rosa" {
  tab = open_with_saved([
    ("zigzag.plan.santa_rosa", "x"),
    ("zigzag.plan.nevado", "x"),
    ("zigzag.last_changed", `"everest"`),
    ("zigzag.plan.infiernillo", `{"mountain":"infiernillo","pegs":[{"x":400,"y":450}]}`),
  ])
  expect mountain_shown(tab) == "santa_rosa"
  expect tab.is_visible("{lost_lines} That goes only for Santa Rosa and El Nevado.")
  tab.click("Infiernillo")
  expect has_peg(tab, 400, 450)
}

test "undoing a link's line is a change, and takes the notice away" {
  tab = open_with_saved([("zigzag.plans", "")], address: "/?line=santa_rosa.40.open.600-420-60")
  expect tab.is_visible(lost_lines)
  tab.click("Undo")
  expect not tab.is_visible(lost_lines)
}
