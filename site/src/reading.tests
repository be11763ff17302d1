// Reads drawings back from the page.
import test_tabs { BrowserTab, css }
import ./rules/geometry { Point, point }

// The places that a path goes through.
pub fn places_in(tab: BrowserTab, selector: Str) -> List<Point> {
  path = tab.attribute(css(selector), "d") else panic("that isn't a path")
  numbers = numbers_in(path)
  List.filled_by(numbers.size / 2, i => point(numbers[2 * i], numbers[2 * i + 1]))
}

pub fn numbers_in(text: Str) -> List<F64> {
  var spaced = ""
  for c in text.chars {
    spaced.push_char(if c.is_digit() or c is '.' | '-' { c } else { ' ' })
  }

  spaced.words().list().map(word => word.to_float() else panic("that isn't a number"))
}

// The place that an element's transform moves it to.
pub fn position(tab: BrowserTab, selector: Str) -> Point {
  numbers =
    numbers_in(tab.attribute(css(selector), "transform") else panic("that has no transform"))
  point(numbers[0], numbers[1])
}

pub fn headline(tab: BrowserTab) -> Text { tab.texts(css(".advice strong")).join("") }

// What the train's panel says of the ruling gradient.
pub fn ruling(tab: BrowserTab) -> List<Text> { tab.texts(css(".ruling > *")) }

// The whole number that each match shows, whatever its commas and its unit.
pub fn figures(tab: BrowserTab, selector: Str) -> List<Int> {
  tab.texts(css(selector)).map(text => numbers_in(text.replace(",", ""))[0].to_int_clamped())
}

pub fn has_peg(tab: BrowserTab, x: Int, y: Int) -> Bool {
  tab.count(css(".peg[cx='{x}'][cy='{y}']")) == 1
}
