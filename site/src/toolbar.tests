import test_tabs { BrowserTab, css, wait }
import ./helpers/player { drag, look, marked, news, open_shelf, open_world }
import ./helpers/pixels { seeds_near }

with test_tabs

fn hold_three(tab: BrowserTab, kind: Str) {
  tab.key_down("3")
  for _ in 0..5 {
    expect marked(tab) == [kind]
    wait(400ms)
    tab.key_repeat("3")
  }

  tab.key_up("3")
  expect marked(tab) == [kind]
}

test "each press of 3 switches the seeds while their choice shows, and other tools leave it alone" {
  set_time_limit(10m)
  tab = open_world()
  expect not tab.is_visible("Poppy") and not tab.is_visible("Sesame")
  tab.press("3")
  expect marked(tab) == ["Poppy"] and tab.is_visible("Poppy") and tab.is_visible("Sesame")
  tab.press("3")
  expect marked(tab) == ["Sesame"] and tab.attribute("Seeds", "aria-pressed") == "true"
  expect tab.is_visible("Shake on sesame, then twist it into swirls.")
  tab.press("1")
  expect not tab.is_visible("Poppy") and not tab.is_visible("Sesame")
  tab.press("3")
  expect marked(tab) == ["Sesame"]
  hold_three(tab, "Poppy")

  // A key that's held from another tool only chooses Seeds, and so does the tool's button.
  tab.click("Sesame")
  tab.press("5")
  hold_three(tab, "Sesame")
  tab.click("Seeds")
  expect marked(tab) == ["Sesame"]

  open_shelf(tab)
  tab.press("3")
  tab.press("escape")
  expect marked(tab) == ["Sesame"]
}

test "on a phone, the choice of seeds and all five tools are in sight, and none covers another" {
  set_time_limit(10m)
  tab = open_world()
  tab.resize(390, 760)
  before = tab.bounding_box("Seeds")
  tab.tap("Seeds")
  buttons = ["Poppy", "Sesame", "Knead", "Twist", "Seeds", "Slash", "Look"]
  for kind in ["Sesame", "Poppy"] {
    tab.tap(kind)
    expect marked(tab) == [kind] and tab.bounding_box("Seeds") == before
    boxes = buttons.map(button => tab.bounding_box(button))
    for k, box in boxes {
      expect 0 <= box.x <= 390 - box.width and 0 <= box.y <= 760 - box.height
      expect box.height >= 24 and not boxes[..k].any(earlier => box.overlaps(earlier))
    }
  }

  tab.hover("Seeds")
  wait(1s)
  tip = tab.bounding_box(css(".floating-panel"))
  expect buttons.all(button => not tip.overlaps(tab.bounding_box(button)))
}

fn hint(tab: BrowserTab) -> Text { tab.texts(css("p.hint")).join("") }

fn make_cuts(tab: BrowserTab, count: Int) {
  for k in 0..count { drag(tab, (100 + k, 142), (100 + k, 158)) }
  wait(1s)
}

test "the hint says that the blade is blunt from the 80th cut until the morning, but only of Slash" {
  set_time_limit(60m)
  sharp = "Slash the dough. A nick by the van grows enormous."
  blunt = "The blade is blunt until tomorrow."
  tab = open_world(frame_rate: 2)
  wait(110s)
  tab.click("Slash")
  make_cuts(tab, 79)
  expect hint(tab) == sharp
  make_cuts(tab, 1)
  expect hint(tab) == blunt
  tab.click("Knead")
  expect hint(tab) == "Press to dent the dough. Drag to pull it into folds."
  tab.click("Slash")
  expect hint(tab) == blunt

  wait(25s)
  tab.click("Let in the gulls")
  wait(76s)
  expect news(tab).ends_with("yards to the island")
  expect tab.attribute("Slash", "aria-pressed") == "true" and hint(tab) == sharp
}

test "with no GPU, 3 switches no seeds, but a press on the dough is heard once there is one" {
  set_time_limit(20m)
  tab = open_world()
  tab.press("3")
  wait(1s)
  tab.lose_gpu()
  wait(3s)
  expect tab.is_visible("This page needs WebGPU.") and marked(tab).is_empty()
  tab.press("3")
  drag(tab, (100, 150), (100, 150), held_for: 4s)
  look(tab)
  expect marked(tab) == ["Poppy"] and not tab.is_visible("Back to the van")
  expect not seeds_near(tab, 100, 150).is_empty()
}
