import test_tabs { BrowserTab, css, wait }
import ./helpers/player { look, open_shelf, open_world, visit }
import ./helpers/pixels { seeds_near }
import ./helpers/samples { sample_file, shelve }

with test_tabs

// The shelf takes up the right two thirds of this window, and there's dough beside it.
fn open_with_seeds() -> BrowserTab {
  tab = open_world()
  tab.resize(720, 450)
  tab.press("3")
  wait(1s)
  tab
}

// `x` and `y` are from the target's top left corner.
fn press(tab: BrowserTab, is_touch: Bool, target: Str, x: F64, y: F64, held_for: Duration = 0s) {
  if is_touch {
    tab.finger_down(target, x, y)
    wait(held_for)
    tab.finger_up()
  } else {
    tab.point_at(target, x, y)
    tab.pointer_down()
    wait(held_for)
    tab.pointer_up()
  }
}

// Holds the dough for a second, and returns whether there are seeds there afterward.
fn shakes_seeds(tab: BrowserTab, is_touch: Bool) -> Bool {
  press(tab, is_touch, css("canvas"), 180, 225, held_for: 1s)
  look(tab)
  not seeds_near(tab, 175, 225).is_empty()
}

test "a double click or tap beside the shelf closes it, and only a later press shakes seeds" {
  set_time_limit(20m)
  (tab, is_touch) = (open_with_seeds(), each(false, true))
  open_shelf(tab)
  press(tab, is_touch, css(".shelf"), -60, 225)
  wait(100ms)
  expect not tab.is_visible("Your loaves")
  expect not shakes_seeds(tab, is_touch)
  expect shakes_seeds(tab, is_touch)
}

// These are all the things over the dough that a click takes away.
type Cover = shelf_edge | shelf_button | visit_button | van_button

fn click_away(tab: BrowserTab, cover: Cover, is_touch: Bool) {
  if cover == :van_button {
    for key in ["left", "right"] { tab.press(key) }
    wait(500ms)
  } else {
    open_shelf(tab)
  }

  if cover == :visit_button { visit(tab, "Jan 8, 2027, 9:30 AM") }
  match cover {
    :shelf_edge => press(tab, is_touch, css(".shelf"), -60, 225, held_for: 600ms)
    :shelf_button | :visit_button => press(tab, is_touch, "Back to today", 20, 10)
    :van_button => press(tab, is_touch, "Back to the van", 20, 10)
  }
}

test "no tool is used for half a second after any click that uncovers the dough, unlike Escape" {
  set_time_limit(30m)
  tab = open_with_seeds()
  _ = shelve(tab, "2027-01-08T09:30:00Z", sample_file())
  for cover in Cover.all {
    for (is_touch, gap) in [(false, 450ms), (true, 50ms)] {
      click_away(tab, cover, is_touch)
      wait(gap)
      expect (cover, shakes_seeds(tab, is_touch)) == (cover, false)
    }
  }

  open_shelf(tab)
  tab.press("escape")
  expect shakes_seeds(tab, false)
}
