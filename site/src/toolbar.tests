import test_tabs { BrowserTab, css, wait }
import ./helpers/player { marked, open_shelf, open_world }

with test_tabs

fn hold_three(tab: BrowserTab, kind: Str) {
  tab.key_down("3")
  for _ in 0..5 {
    expect marked(tab) == [kind]
    wait(400ms)
    tab.key_repeat("3")
  }

  tab.key_up("3")
  expect marked(tab) == [kind]
}

test "each press of 3 switches the seeds while their choice shows, and other tools leave it alone" {
  set_time_limit(10m)
  tab = open_world()
  expect not tab.is_visible("Poppy") and not tab.is_visible("Sesame")
  tab.press("3")
  expect marked(tab) == ["Poppy"] and tab.is_visible("Poppy") and tab.is_visible("Sesame")
  tab.press("3")
  expect marked(tab) == ["Sesame"] and tab.attribute("Seeds", "aria-pressed") == "true"
  expect tab.is_visible("Shake on sesame, then twist it into swirls.")
  tab.press("1")
  expect not tab.is_visible("Poppy") and not tab.is_visible("Sesame")
  tab.press("3")
  expect marked(tab) == ["Sesame"]
  hold_three(tab, "Poppy")

  // A key that's held from another tool only chooses Seeds, and so does the tool's button.
  tab.click("Sesame")
  tab.press("5")
  hold_three(tab, "Sesame")
  tab.click("Seeds")
  expect marked(tab) == ["Sesame"]

  open_shelf(tab)
  tab.press("3")
  tab.press("escape")
  expect marked(tab) == ["Sesame"]
}

test "on a phone, the choice of seeds and all five tools are in sight, and none covers another" {
  set_time_limit(10m)
  tab = open_world()
  tab.resize(390, 760)
  before = tab.bounding_box("Seeds")
  tab.tap("Seeds")
  buttons = ["Poppy", "Sesame", "Knead", "Twist", "Seeds", "Slash", "Look"]
  for kind in ["Sesame", "Poppy"] {
    tab.tap(kind)
    expect marked(tab) == [kind] and tab.bounding_box("Seeds") == before
    boxes = buttons.map(button => tab.bounding_box(button))
    for k, box in boxes {
      expect 0 <= box.x <= 390 - box.width and 0 <= box.y <= 760 - box.height
      expect box.height >= 24 and not boxes[..k].any(earlier => box.overlaps(earlier))
    }
  }

  tab.hover("Seeds")
  wait(1s)
  tip = tab.bounding_box(css(".floating-panel"))
  expect buttons.all(button => not tip.overlaps(tab.bounding_box(button)))
}
