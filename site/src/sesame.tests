// How sesame looks on raw dough. app.tests follows it through a whole day.
import test_tabs { BrowserTab, wait }
import ./helpers/player { look, marked, open_world, point }
import ./helpers/pixels { brightness, color, is_sea, roughness, seeds_near }

with test_tabs

// A patch of it is pale, but far more speckled than dough.
fn has_raw_sesame(tab: BrowserTab, x: Int, y: Int) -> Bool {
  row = List.filled_by(13, k => brightness(color(tab, x - 6 + k, y)))
  roughness(tab, x - 12, y) > 800 and row.sum() / row.size > 520
}

test "a shake keeps its kind when 3 is pressed, and the next one's seeds lie on top" {
  set_time_limit(20m)
  tab = open_world()
  tab.press("3")
  tab.press("3")
  point(tab, 100, 150)
  look(tab)
  expect not has_raw_sesame(tab, 100, 150)
  tab.pointer_down()
  wait(1s)
  tab.press("3")
  wait(1s)
  look(tab)
  expect marked(tab) == ["Poppy"]
  expect has_raw_sesame(tab, 100, 150) and seeds_near(tab, 100, 150).is_empty()

  tab.pointer_up()
  tab.pointer_down()
  wait(1s)
  look(tab)
  expect brightness(color(tab, 100, 150)) < 330

  tab.pointer_up()
  tab.press("3")
  tab.pointer_down()
  wait(1s)
  look(tab)
  expect has_raw_sesame(tab, 100, 150)
}

fn is_clear_sea(tab: BrowserTab, x: Int, y: Int) -> Bool {
  List.filled_by(24, k => color(tab, x - 12 + k, y)).all(c => is_sea(c))
}

test "sesame that's shaken on the sea is soon lost from sight" {
  set_time_limit(20m)
  tab = open_world()
  tab.press("3")
  tab.click("Sesame")
  point(tab, 300, 50)
  tab.pointer_down()
  look(tab)
  expect not is_clear_sea(tab, 300, 50)

  // A blade that's held over the sea keeps the camera still.
  tab.pointer_up()
  tab.press("4")
  tab.pointer_down()
  point(tab, 300, 50)
  wait(1s)
  look(tab)
  expect is_clear_sea(tab, 300, 56) and is_clear_sea(tab, 300, 44)
}

test "on a phone, sesame can be chosen and shaken on with only a keyboard" {
  set_time_limit(20m)
  tab = open_world()
  tab.resize(390, 760)
  tab.press("3")
  for _ in 0..3 { tab.press("tab") }
  expect tab.is_focused("Sesame")
  tab.press("enter")
  expect marked(tab) == ["Sesame"]
  for _ in 0..2 { tab.press("shift+tab") }
  tab.key_down("space")
  wait(1s)
  look(tab)
  expect has_raw_sesame(tab, 195, 380)
}
