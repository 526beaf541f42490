import test_tabs { css, open_tab, wait }
import ./draw/colors
import ./helpers { color_at, note_at, show_solution }
import ./ruler { Ruler, rosas_axes }

with test_tabs

test "the page survives random play" {
  set_time_limit(3m)
  open_tab("/").run_random_steps(60)
}

test "the first move that the page suggests is right" {
  tab = open_tab("/")
  expect tab.has_text(css("#advice"), "Rosa waited at A until time 4")
  (x, y) = Ruler(tab, rosas_axes).place(4.0, 2.0)
  tab.point_at(css("#diagram"), x, y)
  tab.pointer_down()
  tab.pointer_up()
  expect note_at(tab, "A") == "Starts on 1" and not tab.has_text(css("#advice"), "Rosa")
}

test "the first move in README.md goes as it says" {
  tab = open_tab("/?district=market&puzzle=1")
  expect tab.texts(css(".itinerary"))
    == ["Left the jazz club at 1, reached the bakery at 5. I lost one beat at A."]
  tab.click("Start on 1")
  tab.hover(css("h1"))
  expect note_at(tab, "A") == "Starts on 1" and tab.is_visible("Rosa’s trip is still possible.")
  strip = [1.5, 2.5, 4.5, 6.5, 7.5].map(time => Ruler(tab, rosas_axes).place(time, 2.0))
  expect strip.map(((x, y)) => color_at(tab, "#diagram", x, y))
    == [colors.red, colors.red, colors.green, colors.green, colors.red]
}

test "the largest district fits a phone, and the selected report stays in sight" {
  tab = open_tab("/?district=downtown&puzzle=2")
  tab.resize(360, 740)
  tab.press("p")
  expect not tab.overflows_horizontally(css("html"))
  report = tab.bounding_box(css(".report[aria-pressed=true]"))
  expect report.x >= 0.0 and report.x + report.width <= 360.0
}

test "on a phone, the map comes back into view when the traffic starts" {
  tab = open_tab("/")
  tab.resize(360, 740)
  show_solution(tab)
  wait(100ms)
  expect tab.bounding_box(css("#streets")).y > -1.0
}
