// What the tests of saving share: text to start from, and ways to tell the mountains' lines apart.
import test_tabs { BrowserTab, css, open_blank_tab }
import ./rules/mountains { Mountain }

pub const lost_lines = "Your saved lines couldn't be read, so the map starts blank."

// These two are in the older form, which has every line under `zigzag.plans`.
pub const one_peg = `{"plans":[{"mountain":"santa_rosa","pegs":[{"x":500,"y":450}]}]}`
pub const together = `{"plans":[{"mountain":"santa_rosa","gradient":21},{"mountain":"nevado","gradient":23},{"mountain":"infiernillo","gradient":22}]}`

// Opens the page in a browser that has each of these texts under its key.
pub fn open_with_saved(
  saved: [(Str, Str)],
  address: Str = "/",
  browser: Str = "tab",
) -> BrowserTab {
  tab = open_blank_tab(browser: browser)
  for (key, text) in saved { tab.store(:local, key, text) }
  tab.visit(address)
  tab
}

// The gradient that's posted on each mountain.
pub fn gradients(tab: BrowserTab) -> List<Text> {
  Mountain.all.map(place => {
    tab.click(place.title)
    tab.value("Posted gradient")
  })
}

pub fn post(tab: BrowserTab, place: Mountain, gradient: Int) {
  tab.click(place.title)
  tab.type("Posted gradient", "{gradient}")
}

pub fn mountain_shown(tab: BrowserTab) -> Text? {
  Mountain.all.first_where(place => {
    tab.has_text(css("#mountains [aria-selected='true']"), place.title)
  })?.name
}
