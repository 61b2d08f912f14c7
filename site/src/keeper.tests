import test_tabs { css, wait }
import ./helpers/player {
  drag, frame_stretch, look_at_stretch, lose_gpu, news, open_shelf, open_world, reload, shelved,
  throw_away, visit,
}
import ./helpers/pixels { crumb, has_fold, north_edge }
import ./helpers/samples { sample_file, shelve }

with test_tabs

const admiring = "A mile of bread, and no hurry."

test "a loaf waits through reloads and a lost GPU, until the gulls are let in" {
  set_time_limit(60m)
  tab = open_world()
  tab.set_frame_rate(2)
  wait(50s)
  frame_stretch(tab)
  tab.press("1")
  drag(tab, (240, 130), (240, 0), held_for: 6s)
  wait(67s)
  expect news(tab) == "Here comes the sun."

  reload(tab)
  look_at_stretch(tab)
  edge = north_edge(tab)
  expect news(tab) == admiring and has_fold(edge)
  for is_reload in [true, false] {
    if is_reload { reload(tab) } else { lose_gpu(tab) }
    look_at_stretch(tab)
    expect news(tab) == admiring and north_edge(tab) == edge
    expect shelved(tab).size == 1
  }

  // Even a browser that has filled up since can remember the gulls.
  tab.set_storage_full(true)
  tab.click("Let in the gulls")
  wait(500ms)
  reload(tab)
  expect news(tab).ends_with("yards to the island")
  expect shelved(tab).size == 1
}

const notice = "This loaf isn't kept. The browser is full, or has refused it."

test "a full browser loses nothing, and keeps the loaf once there's room, until it's thrown away" {
  set_time_limit(60m)
  tab = open_world()
  tab.set_frame_rate(2)
  file = sample_file()
  for day in [7, 8] { _ = shelve(tab, "2027-01-0{day}T08:00:00Z", file) }
  (today, earlier) = ("Mar 1, 2027, 9:02 AM", shelved(tab))
  tab.set_storage_full(true)
  wait(124s)
  expect news(tab) == "Here comes the sun." and tab.is_visible(notice)
  wait(15s)
  tab.click("Try again")
  tab.click("Save picture")
  wait(1s)
  expect news(tab) == admiring and tab.is_visible(notice)
  expect tab.downloads().map(saved => saved.name) == ["loaf-2027-03-01-0902.png"]
  expect earlier.size == 2 and shelved(tab) == earlier

  tab.set_storage_full(false)
  tab.double_click("Try again")
  wait(1s)
  expect not tab.is_visible(notice) and shelved(tab) == [today] + earlier

  open_shelf(tab)
  throw_away(tab, today, "Throw away")
  tab.press("escape")
  lose_gpu(tab)
  expect news(tab) == admiring and not tab.is_visible(notice)
  tab.click("Let in the gulls")
  wait(1s)
  reload(tab)
  expect shelved(tab) == earlier
}

test "a refused loaf that's left to the gulls is forgotten, and the next day's is kept" {
  set_time_limit(60m)
  tab = open_world(frame_rate: 2)
  tab.set_storage_full(true)
  wait(160s)
  expect news(tab) == admiring and tab.is_visible(notice) and tab.is_visible("Try again")
  tab.click("Let in the gulls")
  wait(1s)
  tab.set_storage_full(false)
  wait(222s)
  expect news(tab) == "Here comes the sun."
  expect not tab.is_visible(notice) and not tab.is_visible("Try again")
  expect shelved(tab) == ["Mar 1, 2027, 9:06 AM"]
  reload(tab)
  expect news(tab) == admiring
}

test "the browser asks before a refused loaf is left, even from a visit to another" {
  set_time_limit(60m)
  tab = open_world()
  tab.set_frame_rate(2)
  _ = shelve(tab, "2027-01-08T09:30:00Z", sample_file())
  tab.set_storage_full(true)
  wait(124s)
  expect tab.is_visible(notice)
  open_shelf(tab)
  visit(tab, "Jan 8, 2027, 9:30 AM")
  tab.reload()
  expect tab.browser_messages() == ["Leave site?"]
}

test "two tabs whose vans arrive together each keep their own loaf" {
  set_time_limit(60m)
  (one, other) = (open_world(), open_world())
  for tab in [one, other] { tab.set_frame_rate(2) }
  wait(57s)
  frame_stretch(one)
  one.press("4")
  drag(one, (80, 170), (140, 170))
  wait(66s)
  one.close()

  expect shelved(other) == ["Mar 1, 2027, 9:02 AM", "Mar 1, 2027, 9:02 AM"]
  have_cuts = [1, 2].map(row => {
    open_shelf(other)
    other.click(css(".loaf:nth-child({row} of .loaf) button.portrait"))
    wait(1s)
    look_at_stretch(other)
    crumb(other).has(true)
  })

  expect have_cuts.count(has_cut => has_cut) == 1
}
