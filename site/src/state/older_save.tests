// Lines in the older form, which has them all under one key.
import test_tabs { css }
import ../acting { easing }
import ../reading { figures, has_peg, ruling }
import ../storing { gradients, lost_lines, mountain_shown, open_with_saved, post, together }

with test_tabs

test "lines that were saved together still open, until each is changed" {
  tab = open_with_saved([("zigzag.plans", together)])
  expect mountain_shown(tab) == "infiernillo" and gradients(tab) == ["21", "22", "23"]

  // This leaves the plan just as on a first visit, which mustn't bring the older one back.
  post(tab, :nevado, 40)
  tab.reload()
  expect mountain_shown(tab) == "nevado" and gradients(tab) == ["21", "22", "40"]
}

// This is the careful line, in the form that has no `is_eased`.
const without_easing = `{"plans":[{"mountain":"santa_rosa","pegs":[{"x":676,"y":388,"stub":88},{"x":836,"y":389,"stub":88},{"x":675,"y":321,"stub":88},{"x":429,"y":330,"stub":88},{"x":268,"y":276,"stub":88},{"x":416,"y":277,"stub":88},{"x":614,"y":192,"stub":88}],"is_joined":true,"gradient":45}]}`

test "a saved line that says nothing of easing opens with it off, and is priced afresh" {
  tab = open_with_saved([("zigzag.plans", without_easing)])
  expect not tab.is_checked(easing) and not tab.is_visible(lost_lines)
  expect tab.has_text(css(".advice"), "Accepted") and figures(tab, ".total") == [55_172]
  expect ruling(tab)[0] == "Ruling gradient 5.3%" and tab.is_visible("Vicuña and 4 wagons, 64 m")
}

test "a line in the older form stays cleared, and leaves the others as they were" {
  text = `{"plans":[{"mountain":"santa_rosa","pegs":[{"x":500,"y":450}]},{"mountain":"nevado","pegs":[{"x":700,"y":400}],"gradient":55}]}`
  tab = open_with_saved([("zigzag.plans", text)])
  expect mountain_shown(tab) == "nevado"
  tab.click("Santa Rosa")
  tab.click("Clear")

  tab.reload()
  expect mountain_shown(tab) == "santa_rosa" and tab.count(css(".peg")) == 0
  tab.click("El Nevado")
  expect has_peg(tab, 700, 400) and tab.value("Posted gradient") == "55"
}
