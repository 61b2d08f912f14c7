import test_tabs { BrowserTab, TestColor, css, in_row, open_tab, wait }
import ./helpers/player {
  drag, look, look_at_stretch, lose_gpu, news, open_shelf, open_world, reload, throw_away, times,
  visit,
}
import ./helpers/pixels { color, has_fold, is_crust, north_edge }
import ./helpers/samples { sample_file, shelve }

with test_tabs

const how_to_fill = "The shelf is empty. When the van reaches the island, your loaf is kept here."

test "an empty shelf says how to fill it, and then lists another tab's loaves, newest first" {
  set_time_limit(5m)
  tab = open_tab("/")
  open_shelf(tab)
  expect tab.is_visible(how_to_fill)
  for arrival in ["2027-01-08T09:30:00Z", "1999-12-31T23:59:00Z", "2027-01-09T14:05:00Z"] {
    _ = shelve(tab, arrival, Parcel { picture: [], dough: [] }.wrap())
  }

  wait(1s)
  expect times(tab) == ["Jan 9, 2027, 2:05 PM", "Jan 8, 2027, 9:30 AM", "Dec 31, 1999, 11:59 PM"]
  expect not tab.is_visible(how_to_fill)
  tab.press("escape")
  expect times(tab).is_empty() and tab.is_focused("Shelf")
}

test "a shelf of 300 loaves fits a phone, and can be worked by keyboard" {
  set_time_limit(5m)
  tab = open_tab("/")
  tab.resize(390, 760)
  for k in 0..300 {
    arrival = "2027-01-08T{(k / 60).zero_pad(2)}:{(k % 60).zero_pad(2)}:00Z"
    _ = shelve(tab, arrival, Parcel { picture: [], dough: [] }.wrap())
  }

  tab.press_in("Shelf", "enter")
  wait(1s)
  expect times(tab)[0] == "Jan 8, 2027, 4:59 AM" and times(tab).size < 30
  expect not tab.overflows_horizontally(css(".shelf ul")) and tab.bounding_box(css(".shelf")).x >= 0

  // Escape only takes back the question.
  tab.press_in(in_row("Jan 8, 2027, 4:58 AM", "Throw away"), "enter")
  tab.press("escape")
  wait(1s)
  expect times(tab)[1] == "Jan 8, 2027, 4:58 AM"
  tab.press("enter")
  tab.press_in(css(".confirm button", text: "Throw away"), "enter")
  wait(1s)
  expect times(tab)[..2] == ["Jan 8, 2027, 4:59 AM", "Jan 8, 2027, 4:57 AM"]

  // Each row has two stops, and Tab goes on to rows that weren't drawn at first.
  tab.focus(in_row("Jan 8, 2027, 4:57 AM", "Visit"))
  for _ in 0..80 {
    tab.press("tab")
    wait(50ms)
  }

  expect tab.is_focused(in_row("Jan 8, 2027, 4:17 AM", "Visit"))
  tab.scroll_by(css(".shelf ul"), 0, 100_000)
  wait(1s)
  expect times(tab).last() == "Jan 8, 2027, 12:00 AM"
}

// A coarse copy of what's drawn.
fn glance(tab: BrowserTab) -> List<TestColor> {
  look(tab)
  List.filled_by(120, k => color(tab, 20 + k % 20 * 22, 100 + k / 20 * 14))
}

test "today stands still for a visit, and neither loaf is touched" {
  set_time_limit(30m)
  tab = open_world()
  tab.set_frame_rate(2)
  _ = shelve(tab, "2027-01-08T09:30:00Z", sample_file())
  wait(12s)
  open_shelf(tab)
  (yards, today) = (news(tab), glance(tab))
  visit(tab, "Jan 8, 2027, 9:30 AM")
  old_loaf = glance(tab)
  expect old_loaf.any(c => is_crust(c)) and not today.any(c => is_crust(c))
  expect not tab.is_visible("Let in the gulls") and not tab.is_visible("Knead")
  for key in ["1", "2", "3", "4"] {
    tab.press(key)
    drag(tab, (100, 110), (150, 160), held_for: 15s)
  }

  tab.click("Back to the tour")
  wait(500ms)
  expect not tab.is_visible("Back to the tour")

  // This last drag isn't heard before the visit ends.
  drag(tab, (100, 110), (150, 160))
  tab.press("escape")
  expect news(tab) == yards and tab.attribute("Knead", "aria-pressed") == "true"
  open_shelf(tab)
  expect glance(tab) == today
  visit(tab, "Jan 8, 2027, 9:30 AM")
  expect glance(tab) == old_loaf

  // The last copy was made ten seconds after the page opened, which is 36 seconds from the
  // mainland.
  lose_gpu(tab)
  expect glance(tab).any(c => is_crust(c))
  tab.click("Back to today")
  expect news(tab) == "1,327 yards to the island" and not glance(tab).any(c => is_crust(c))
}

test "a camera that's moved on a visit stays there if the GPU is lost, but not for the next visit" {
  set_time_limit(30m)
  tab = open_world()
  tab.set_frame_rate(2)
  _ = shelve(tab, "2027-01-08T09:30:00Z", sample_file())
  open_shelf(tab)
  visit(tab, "Jan 8, 2027, 9:30 AM")
  look_at_stretch(tab)
  edge = north_edge(tab)
  lose_gpu(tab)
  look(tab)
  expect tab.is_visible("Back to the tour") and has_fold(edge) and north_edge(tab) == edge

  open_shelf(tab)
  visit(tab, "Jan 8, 2027, 9:30 AM")
  expect not tab.is_visible("Back to the tour")
}

test "a damaged loaf says so, and harms neither the others nor the page's opening" {
  set_time_limit(30m)
  tab = open_world()
  tab.set_frame_rate(2)
  (oldest, older, newest) = ("Jan 6, 2027, 8:00 AM", "Jan 7, 2027, 8:00 AM", "Jan 8, 2027, 8:00 AM")
  var file = sample_file()
  ids = [6, 7, 8].map(day => shelve(tab, "2027-01-0{day}T08:00:00Z", file))
  tab.store_file("waiting/{ids[0]}", [])
  tab.store_file("waiting/{ids[2]}", [])
  reload(tab)
  expect news(tab) == "A mile of bread, and no hurry."

  file[file.size / 2] ^= 1
  tab.store_file("loaves/{ids[2]}", file)
  reload(tab)
  expect news(tab).ends_with("yards to the island")
  for time in [oldest, older] {
    open_shelf(tab)
    visit(tab, time)
  }

  open_shelf(tab)
  expect tab.texts(css(".loaf"))[0] == "This loaf can't be read. {newest} Throw away"
  throw_away(tab, newest, "Keep it")
  expect times(tab) == [newest, older, oldest]
  throw_away(tab, newest, "Throw away")
  expect times(tab) == [older, oldest]

  // An older loaf that the gulls never had isn't opened on.
  reload(tab)
  expect news(tab).ends_with("yards to the island")
  open_shelf(tab)
  expect times(tab) == [older, oldest]
}
