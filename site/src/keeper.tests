import test_tabs { wait }
import ./app {
  drag, frame_stretch, has_fold, look_at_stretch, lose_gpu, news, north_edge, open_world,
}
import ./shelf { open_shelf, reload, times }

with test_tabs

const admiring = "A mile of bread, and no hurry."

test "a loaf waits through reloads and a lost GPU, until the gulls are let in" {
  set_time_limit(60m)
  tab = open_world()
  tab.set_frame_rate(2)
  wait(50s)
  frame_stretch(tab)
  tab.press("1")
  drag(tab, (240, 130), (240, 0), held_for: 6s)
  wait(67s)
  expect news(tab) == "Here comes the sun."

  reload(tab)
  look_at_stretch(tab)
  edge = north_edge(tab)
  expect news(tab) == admiring and has_fold(edge)
  for is_reload in [true, false] {
    if is_reload { reload(tab) } else { lose_gpu(tab) }
    look_at_stretch(tab)
    expect news(tab) == admiring and north_edge(tab) == edge
    open_shelf(tab)
    expect times(tab).size == 1
    tab.press("escape")
  }

  tab.click("Let in the gulls")
  wait(500ms)
  reload(tab)
  expect news(tab).ends_with("yards to the island")
  open_shelf(tab)
  expect times(tab).size == 1
}
