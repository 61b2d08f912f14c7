import test_tabs { BrowserTab, TestColor, css, wait }
import ./helpers/player { look, look_at_stretch, news, open_shelf, open_world, reload, visit }
import ./helpers/pixels { color, has_fold, is_crust, is_pale_gold, is_sea, is_seed, north_edge }
import ./helpers/png { Image }
import ./helpers/samples { sample_file, shelve }

with test_tabs

// The picture runs from 80 paces west of the mainland's shore to 800 east of it.
fn at_place(image: Image, x: Int, y: Int) -> TestColor {
  image.at((x + 80) * 2400 / 880, (y + 106) * 2400 / 880)
}

fn has_crust(image: Image, x: Int, from_y: Int, to_y: Int) -> Bool {
  List.filled_by(to_y - from_y, k => at_place(image, x, from_y + k)).any(c => is_crust(c))
}

// How many of 25 places, a pace apart, are of this kind.
fn count_around(image: Image, x: Int, y: Int, is_kind: fn(TestColor) -> Bool) -> Int {
  List.filled_by(25, k => at_place(image, x - 2 + k % 5, y - 2 + k / 5)).count(c => is_kind(c))
}

// Returns the name of the one file that's downloaded, and what's in it.
fn save_picture(tab: BrowserTab) -> (Text, Image) {
  earlier = tab.downloads().size
  tab.set_gpu_drawing(true)
  tab.click("Save picture")
  wait(500ms)
  tab.set_gpu_drawing(false)
  [saved] = tab.downloads()[earlier..] else panic("there should be one download")
  (saved.name, png.decode(saved.body))
}

test "a phone that's zoomed right in saves a picture of the whole loaf, named by its own clock" {
  set_time_limit(30m)
  tab = open_world(window: (390, 760), frame_rate: 2, time_zone: "Asia/Kolkata")
  _ = shelve(tab, "2027-01-08T04:00:00Z", sample_file())
  open_shelf(tab)
  visit(tab, "Jan 8, 2027, 9:30 AM")
  for _ in 0..30 { tab.press("+") }
  look(tab)
  before = List.filled_by(30, k => color(tab, k * 13, 380))

  (name, image) = save_picture(tab)
  expect name == "loaf-2027-01-08-0930.png" and image.width == 2400
  expect has_crust(image, 0, -10, 10) and not has_crust(image, -50, -10, 10)
  expect has_crust(image, 638, -10, 20)
  expect has_crust(image, 90, -42, -36) and is_sea(at_place(image, 90, -70))

  // Each patch of seeds can be made out from the crust beside it.
  expect count_around(image, 75, 12, c => is_pale_gold(c)) > 15
  expect count_around(image, 110, 12, c => is_seed(c)) > 15
  for x in [85, 100] {
    expect count_around(image, x, 12, c => is_pale_gold(c) or is_seed(c)) == 0
  }

  // The steam has moved a little.
  for k, was in before { expect (color(tab, k * 13, 380).r - was.r).abs() < 12 }
  expect tab.is_visible("Back to the tour")
  for button in ["Shelf", "Back to today", "Save picture"] {
    box = tab.bounding_box(button)
    expect 0 <= box.x <= 390 - box.width
      and not box.overlaps(tab.bounding_box(css("main > header")))
  }
}

test "today's loaf and a visited one each have a camera and a picture of their own" {
  set_time_limit(30m)
  tab = open_world(frame_rate: 2)
  _ = shelve(tab, "2027-01-07T09:30:00Z", sample_file(has_fold: false))
  newer = shelve(tab, "2027-01-08T09:30:00Z", sample_file())
  tab.store_file("waiting/{newer}", [])
  reload(tab)
  look_at_stretch(tab)
  chosen = north_edge(tab)
  expect news(tab) == "A mile of bread, and no hurry." and has_fold(chosen)

  open_shelf(tab)
  visit(tab, "Jan 7, 2027, 9:30 AM")
  expect not tab.is_visible("Back to the tour")
  tab.press("+")
  wait(500ms)
  expect tab.is_visible("Back to the tour")
  (older_name, older_image) = save_picture(tab)
  expect older_name == "loaf-2027-01-07-0930.png"
  expect has_crust(older_image, 90, -10, 10) and not has_crust(older_image, 90, -42, -36)

  tab.click("Back to today")
  look(tab)
  expect north_edge(tab) == chosen and tab.is_visible("Back to the tour")
  (newer_name, newer_image) = save_picture(tab)
  expect newer_name == "loaf-2027-01-08-0930.png" and has_crust(newer_image, 90, -42, -36)
}

test "a visit can be left while the GPU is lost, but its picture can't be saved until it's back" {
  set_time_limit(30m)
  tab = open_world(frame_rate: 2)
  _ = shelve(tab, "2027-01-08T09:30:00Z", sample_file())
  open_shelf(tab)
  visit(tab, "Jan 8, 2027, 9:30 AM")
  expect tab.is_enabled("Save picture")
  tab.lose_gpu()
  wait(500ms)
  expect tab.is_disabled("Save picture") and tab.is_enabled("Back to today")
  wait(7s)
  expect tab.is_enabled("Save picture")
}
