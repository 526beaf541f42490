// The page opens on the Market's first puzzle, whose solution is:
//
//     A 1    B 4    C 5
//     D 0    E 3    F 4
import test_tabs { BrowserTab, css, open_blank_tab, role }

// Where players' browsers have Normal's notes. The tests spell it out, so that a change shows.
pub const storage_key = "couriers-red-lights"

// A touch screen has to be there before the page loads.
pub fn open_on_screen(width: Int, height: Int, is_touch: Bool = false) -> BrowserTab {
  tab = open_blank_tab()
  if is_touch { tab.add_touch_screen() }
  tab.resize(width, height)
  tab.visit("/")
  tab
}

pub fn fill(tab: BrowserTab, junction: Str, beat: Int) {
  tab.click("Junction {junction}")
  tab.click("Start on {beat}")
}

pub fn cross_out(tab: BrowserTab, junction: Str, beats: [Int]) {
  tab.click("Junction {junction}")
  cross_out_at_selected(tab, beats)
}

pub fn cross_out_at_selected(tab: BrowserTab, beats: [Int]) {
  for beat in beats { tab.click("Cross out {beat}") }
}

pub fn pick(tab: BrowserTab, courier: Str) { tab.click(css(".report strong", text: courier)) }

pub fn mark_of(tab: BrowserTab, courier: Str) -> Text? {
  index = try tab.texts(css(".report strong")).find(courier)
  mark = css("#report-{index} [role=img].mark")
  if tab.is_visible(mark) { tab.attribute(mark, "aria-label") } else { none }
}

pub fn hold(tab: BrowserTab, key: Str, repeats: Int) {
  tab.key_down(key)
  for _ in 0..repeats { tab.key_repeat(key) }
  tab.key_up(key)
}

pub fn show_solution(tab: BrowserTab) {
  tab.click("Show the solution")
  tab.click("Show it")
}

pub fn start_over(tab: BrowserTab) {
  tab.click(role(:button, "Start over"))
  tab.click("Erase my notes")
}

// The district, level and number that the top bar shows.
pub fn chosen(tab: BrowserTab) -> Text {
  tab.texts(css(".segmented [aria-pressed=true], #number")).join(", ")
}

pub fn note_at(tab: BrowserTab, junction: Str) -> Text? {
  tab.attribute(css("[aria-label='Junction {junction}']"), "aria-description")
}

pub fn color_at(tab: BrowserTab, canvas: Str, x: F64, y: F64) -> Text {
  color = tab.color_at(css(canvas), x, y)
  "#{color.r.hex(2)}{color.g.hex(2)}{color.b.hex(2)}"
}

// The map is 600 units across. The Market's streets are at x = 167, 300 and 433, and at y = 211
// and 389.
pub fn map_color(tab: BrowserTab, x: F64, y: F64) -> Text {
  scale = tab.bounding_box(css("#streets")).width / 600.0
  color_at(tab, "#streets", x * scale, y * scale)
}
