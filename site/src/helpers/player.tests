// Works the page as a person would, and reads what it says.
import test_tabs { BrowserTab, css, in_row, open_blank_tab, wait }

// The usual window shows 192 paces by 120, so a pace is two and a half pixels.
pub fn open_world(
  window: (Int, Int) = (480, 300),
  frame_rate: Int = 4,
  time_zone: Str = "UTC",
) -> BrowserTab {
  tab = open_blank_tab()
  tab.add_gpu()
  tab.set_time_zone(time_zone)
  tab.resize(window.0, window.1)
  tab.set_frame_rate(frame_rate)
  tab.visit("/")
  tab.set_gpu_drawing(false)
  tab
}

// Drawing in software is slow, so a test only draws the frames that it looks at.
pub fn look(tab: BrowserTab) {
  tab.set_gpu_drawing(true)
  wait(500ms)
  tab.set_gpu_drawing(false)
}

// The page finds it again within seven seconds.
pub fn lose_gpu(tab: BrowserTab) {
  tab.lose_gpu()
  wait(7s)
}

// There's nothing to lose at any of these reloads, so the browser doesn't ask.
pub fn reload(tab: BrowserTab) {
  tab.reload()
  expect tab.browser_messages().is_empty()
  wait(2s)
}

pub fn news(tab: BrowserTab) -> Text { tab.texts(css("header p")).join("") }

// The kinds of seed that are marked. There's none while the choice isn't to be seen.
pub fn marked(tab: BrowserTab) -> List<Text> { tab.texts(css(".kinds [aria-pressed=true]")) }

pub fn point(tab: BrowserTab, x: Int, y: Int) { tab.point_at(css("canvas"), F64(x), F64(y)) }

pub fn drag(tab: BrowserTab, from: (Int, Int), to: (Int, Int), held_for: Duration = 0s) {
  point(tab, from.0, from.1)
  tab.pointer_down()
  point(tab, to.0, to.1)
  wait(held_for)
  tab.pointer_up()
}

// Puts two fingers down `from` pixels to each side of a place, and moves them to `to` pixels on
// each side of the window's middle.
fn pinch(tab: BrowserTab, x: F64, y: F64, from: F64, to: F64) {
  tab.finger_down(css("canvas"), x - from, y)
  tab.finger_down(css("canvas"), x + from, y, finger: 2)
  tab.finger_move(css("canvas"), 240 - to, 150)
  tab.finger_move(css("canvas"), 240 + to, 150, finger: 2)
  tab.finger_up()
  tab.finger_up(finger: 2)
}

// The camera goes by way of its furthest zoom and its south-west corner, so it always ends up
// showing the very same stretch, near the mainland.
pub fn frame_stretch(tab: BrowserTab) {
  tab.press("5")
  pinch(tab, 240, 150, 200, 5)
  drag(tab, (10, 200), (470, 80))
  pinch(tab, 314, 106, 20, 140)
}

pub fn look_at_stretch(tab: BrowserTab) {
  frame_stretch(tab)
  look(tab)
}

pub fn open_shelf(tab: BrowserTab) {
  tab.click("Shelf")
  wait(1s)
}

pub fn times(tab: BrowserTab) -> List<Text> { tab.texts(css(".loaf time")) }

pub fn shelved(tab: BrowserTab) -> List<Text> {
  open_shelf(tab)
  listed = times(tab)
  tab.press("escape")
  listed
}

pub fn visit(tab: BrowserTab, time: Str) {
  tab.click(in_row(time, "Visit"))
  wait(1s)
  expect news(tab) == "Baked {time}"
}

pub fn throw_away(tab: BrowserTab, time: Str, answer: Str) {
  tab.click(in_row(time, "Throw away"))
  tab.click(css(".confirm button", text: answer))
  wait(1s)
}
