import test_tabs { BrowserTab, css, open_blank_tab, open_tab, role }

with test_tabs

fn open_with(saved: [(Str, Str)]) -> BrowserTab {
  tab = open_blank_tab()
  for (key, text) in saved { tab.store(:local, key, text) }
  tab.visit("/")
  tab
}

// The gradient that's posted on each mountain.
fn gradients(tab: BrowserTab) -> List<Text> {
  Mountain.all.map(place => {
    tab.click(place.title)
    tab.value("Posted gradient")
  })
}

fn post(tab: BrowserTab, place: Mountain, gradient: Int) {
  tab.click(place.title)
  tab.type("Posted gradient", "{gradient}")
}

fn mountain_shown(tab: BrowserTab) -> Text? {
  Mountain.all.first_where(place => {
    tab.has_text(css("#mountains [aria-selected='true']"), place.title)
  })?.name
}

const together = `{"plans":[{"mountain":"santa_rosa","gradient":21},{"mountain":"nevado","gradient":23},{"mountain":"infiernillo","gradient":22}]}`
const lost_lines = "Your saved lines couldn't be read, so the map starts blank."

test "lines that were saved together still open, until each is changed" {
  tab = open_with([("zigzag.plans", together)])
  expect mountain_shown(tab) == "infiernillo" and gradients(tab) == ["21", "22", "23"]

  // This leaves the plan just as on a first visit, which mustn't bring the older one back.
  post(tab, :nevado, 40)
  tab.reload()
  expect mountain_shown(tab) == "nevado" and gradients(tab) == ["21", "22", "40"]
}

test "the page starts on the mountain that was last changed, in whichever tab" {
  (tab, other) = (open_tab("/"), open_tab("/"))
  post(tab, :infiernillo, 50)
  post(other, :nevado, 50)
  expect mountain_shown(open_tab("/")) == "nevado"
  tab.click("Undo")
  tab.click("Santa Rosa")
  tab.reload()
  expect mountain_shown(tab) == "infiernillo"
}

// `stet accept` doesn't record a key that's put together, so this holds the page to these.
test "each mountain's line is read from its own key" {
  tab = open_with([
    ("zigzag.plan.santa_rosa", `{"mountain":"santa_rosa","gradient":31}`),
    ("zigzag.plan.infiernillo", `{"mountain":"infiernillo","gradient":32}`),
    ("zigzag.plan.nevado", `{"mountain":"nevado","gradient":33}`),
  ])
  expect gradients(tab) == ["31", "32", "33"]
}

test "one mountain's unreadable line is owned up to, and is left alone until that one is changed" {
  set_time_limit(120s)
  text = each("", `{"mountain":"nevado","gradient":200}`, `{"mountain":"santa_rosa"}`)
  notice = "{lost_lines} That goes only for El Nevado."
  tab = open_with([("zigzag.plans", together), ("zigzag.plan.nevado", text)])
  expect tab.is_visible(notice) and gradients(tab) == ["21", "22", "40"]

  post(tab, :santa_rosa, 50)
  expect not tab.is_visible(notice) and tab.stored(:local, "zigzag.plan.nevado") == text
  tab.reload()
  expect tab.is_visible(notice)

  post(open_tab("/"), :nevado, 50)
  expect not tab.is_visible(notice) and tab.stored(:local, "zigzag.plan.nevado.unread") == text
  tab.reload()
  expect not tab.is_visible(notice) and gradients(tab) == ["50", "22", "50"]
}

test "a link that's opened in another tab doesn't take away the notice of lost lines" {
  tab = open_blank_tab()
  tab.store(:local, "zigzag.plans", "")
  tab.visit("/?line=santa_rosa.40.open.600-420-60")
  _ = open_tab("/?line=nevado.40.open.500-440-60")
  expect tab.is_visible(lost_lines)
}

test "a line that there was no room for is saved at the next change, on any mountain" {
  tab = open_tab("/")
  tab.set_storage_full(true)
  post(tab, :santa_rosa, 50)
  expect tab.has_text(role(:alert), "couldn't be saved")
  tab.set_storage_full(false)
  post(tab, :nevado, 30)
  tab.reload()
  expect gradients(tab) == ["50", "40", "30"]
}
