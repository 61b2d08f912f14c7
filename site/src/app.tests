import clock { FakeClock }
import test_tabs { BrowserTab, TestColor, css, open_tab, role, wait }
import ./helpers/player {
  drag, frame_stretch, look, look_at_stretch, lose_gpu, marked, news, open_shelf, open_world, point,
  reload, times, visit,
}
import ./helpers/pixels {
  across, brightness, color, crumb, has_fold, is_crust, is_dough, is_grass, is_near, is_pale_gold,
  is_road, is_sea, is_seed, is_van, north_edge, roughness, seeds_near,
}
import ./parcel

with test_tabs

fn shows_van(tab: BrowserTab) -> Bool {
  List.filled_by(60, k => 120 + k).any(y => is_van(color(tab, 398, y)))
}

test "dough swells behind the van, and there's none ahead of it" {
  set_time_limit(20m)
  tab = open_world()
  look(tab)
  expect 10 <= across(tab, 350, is_dough) <= 25
  expect across(tab, 150, is_dough) >= 60

  // It reaches right up to the van.
  expect every x in 350..=385 by 5 { across(tab, x, is_dough) > 0 }
  expect every y in 155..=175 { not is_dough(color(tab, 420, y)) }
}

test "the van is on a road across a green sea" {
  set_time_limit(20m)
  tab = open_world()
  look(tab)
  expect is_sea(color(tab, 400, 40)) and is_sea(color(tab, 400, 260))
  expect is_road(color(tab, 450, 163))
  expect any x in 390..410 { is_van(color(tab, x, 165)) }
}

test "a browser with no GPU is told so" {
  tab = open_tab("/")
  expect tab.is_visible("This page needs WebGPU.")
}

test "a press shades a dent, and a drag pulls the dough out to sea" {
  set_time_limit(20m)
  tab = open_world()
  point(tab, 150, 150)
  look(tab)
  lit = brightness(color(tab, 155, 144))
  expect is_sea(color(tab, 150, 75))
  tab.pointer_down()
  look(tab)
  expect brightness(color(tab, 155, 144)) < lit - 100
  point(tab, 150, 70)
  wait(3s)
  look(tab)
  expect is_dough(color(tab, 145, 78))
}

test "seeds darken the dough where they're shaken" {
  set_time_limit(20m)
  tab = open_world()
  tab.click("Seeds")
  expect tab.is_visible("Shake on poppy seeds, then twist them into swirls.")
  point(tab, 150, 150)
  tab.pointer_down()
  wait(1s)
  look(tab)
  expect brightness(color(tab, 150, 150)) < 330 and is_dough(color(tab, 180, 150))
}

test "a slash shows as a line, and opens into bubbly crumb" {
  set_time_limit(20m)
  tab = open_world()
  tab.click("Slash")
  point(tab, 120, 150)
  tab.pointer_down()
  point(tab, 200, 150)
  look(tab)
  expect brightness(color(tab, 160, 150)) < brightness(color(tab, 160, 146)) - 80
  expect roughness(tab, 145, 143) < 200

  // A blade that's held over the sea keeps the camera still.
  tab.pointer_up()
  wait(250ms)
  point(tab, 160, 60)
  tab.pointer_down()
  wait(12s)
  look(tab)
  expect roughness(tab, 145, 143) > 600
}

fn road_across(tab: BrowserTab, x: Int) -> Bool {
  List.filled_by(20, k => 110 + k * 4).any(y => is_road(color(tab, x, y)))
}

// How many of sixty pixels in a row over the sea are nearly white.
fn gulls_along(tab: BrowserTab, y: Int) -> Int {
  List.filled_by(60, k => color(tab, 150 + k * 3, y)).count(c => min(c.r, c.b) > 160)
}

fn expect_village(tab: BrowserTab) {
  expect is_near(tab, 410, 85, c => c.r > 150 and c.r > c.g + 60)  // A tiled roof.
  expect is_near(tab, 440, 40, c => is_van(c))  // The lighthouse's red bands.
  expect is_near(tab, 372, 115, c => c.r > 200 and c.g > 160 and c.b < 110)  // A yellow jersey.
  expect roughness(tab, 386, 195) > roughness(tab, 420, 235) * 3  // Trees, and then a lawn.
  expect is_near(tab, 218, 263, c => c.r > c.g + 15 and c.g > c.b)  // A boat's planks.
}

test "a whole day" {
  set_time_limit(60m)
  tab = open_world()
  tab.set_frame_rate(2)

  // The day goes on just the same in a browser that can't keep the loaf.
  tab.set_storage_full(true)
  wait(2s)
  expect news(tab) == "1,424 yards to the island"
  wait(120s)
  expect news(tab) == "Here comes the sun." and not tab.is_visible("Let in the gulls")
  look(tab)
  expect_village(tab)
  wait(6500ms)
  look(tab)
  expect across(tab, 320, is_crust) >= 15 and across(tab, 80, is_crust) == 0

  wait(7s)
  expect news(tab) == "A mile of bread, and no hurry."
  look(tab)
  expect every x in [70, 150, 250, 340] { across(tab, x, is_crust) >= 15 }
  expect gulls_along(tab, 70) == 0 and tab.is_visible("Try again")

  tab.click("Let in the gulls")
  wait(28s)
  expect news(tab) == "The gulls are clearing the road." and not tab.is_visible("Try again")
  look(tab)
  expect gulls_along(tab, 70) >= 3
  expect across(tab, 20, is_crust) == 0
    and road_across(tab, 20)
    and across(tab, 470, is_crust) >= 40

  wait(31s)
  expect news(tab) == "The road is clear for tomorrow."
  wait(5s)
  look(tab)
  expect brightness(color(tab, 60, 280)) < 160 and across(tab, 440, is_crust) == 0
  wait(34500ms)
  look(tab)
  expect tab.is_visible("Knead") and shows_van(tab) and across(tab, 150, is_dough) >= 60
}

test "a frame never moves the day on by more than half a second" {
  set_time_limit(20m)
  tab = open_world(frame_rate: 2)
  wait(8s)
  expect news(tab) == "1,351 yards to the island"
  wait(10s)
  expect news(tab) == "1,231 yards to the island"
  tab.set_frame_rate(1)
  wait(10s)
  expect news(tab) == "1,171 yards to the island"
}

fn van_marker() -> Text { role(:img, "The van is this way.") }

test "a person can look away from the van, and come back to it" {
  set_time_limit(20m)
  tab = open_world()
  tab.press("5")
  expect tab.attribute("Look", "aria-pressed") == "true" and not tab.is_visible("Back to the van")
  point(tab, 100, 100)
  tab.pointer_down()
  point(tab, 400, 100)
  tab.pointer_up()
  look(tab)
  expect is_grass(color(tab, 300, 40)) and not shows_van(tab)
  marker = tab.bounding_box(van_marker())
  expect 430 < marker.x < 480 - marker.width and 110 < marker.y < 170
  tab.click("Back to the van")
  wait(4s)
  look(tab)
  expect is_sea(color(tab, 300, 40)) and shows_van(tab) and not tab.is_visible(van_marker())

  tab.click("Twist")
  tab.press("left")
  wait(500ms)
  tab.click("Back to the van")
  wait(500ms)
  tab.scroll_by(css("canvas"), 0, 100)
  wait(500ms)
  expect tab.is_visible("Back to the van")
}

// The posts on the north side are the same red as the van.
fn shows_post(tab: BrowserTab, near_x: Int, y: Int) -> Bool {
  List.filled_by(13, k => near_x - 6 + k).any(x => is_van(color(tab, x, y)))
}

test "the rising dough swallows a post, but not a rock" {
  set_time_limit(20m)
  tab = open_world()
  tab.click("Slash")
  point(tab, 160, 60)
  tab.pointer_down()
  look(tab)
  expect shows_post(tab, 258, 136) and is_sea(color(tab, 285, 126))
  wait(30s)
  look(tab)
  expect not shows_post(tab, 258, 136) and is_dough(color(tab, 258, 136))
  expect is_dough(color(tab, 285, 126))
  rock = color(tab, 240, 218)
  expect not is_dough(rock) and not is_sea(rock) and brightness(rock) < 450
}

test "two fingers zoom out" {
  set_time_limit(20m)
  tab = open_world()
  tab.finger_down(css("canvas"), 140, 100)
  tab.finger_down(css("canvas"), 340, 100, finger: 2)
  tab.finger_move(css("canvas"), 240, 100)
  look(tab)
  expect tab.is_visible("Back to the van") and is_grass(color(tab, 170, 60))
  expect is_near(tab, 364, 127, c => is_van(c))
}

test "two fingers that land a moment apart shake on no seeds" {
  set_time_limit(20m)
  tab = open_world()
  tab.click("Seeds")
  wait(1s)
  tab.finger_down(css("canvas"), 150, 150)
  wait(60ms)
  tab.finger_down(css("canvas"), 250, 150, finger: 2)
  tab.finger_move(css("canvas"), 262, 150, finger: 2)
  tab.finger_up()
  tab.finger_up(finger: 2)
  wait(1s)
  tab.tap(css("canvas"))
  look(tab)
  expect seeds_near(tab, 150, 150).is_empty() and not seeds_near(tab, 240, 150).is_empty()
}

test "a click of the right button shakes no seeds, and one of the left does" {
  set_time_limit(20m)
  tab = open_world()
  tab.click("Seeds")
  point(tab, 150, 150)
  tab.right_click(css("canvas"))
  look(tab)
  expect is_dough(color(tab, 150, 150)) and seeds_near(tab, 150, 150).is_empty()
  drag(tab, (150, 150), (150, 150))
  look(tab)
  expect not seeds_near(tab, 150, 150).is_empty()
}

test "seeds can be shaken on with only a keyboard" {
  set_time_limit(20m)
  tab = open_world()
  tab.press("3")
  tab.press("tab")
  tab.key_down("space")
  wait(1s)
  tab.press("left")
  wait(1s)
  tab.key_up("space")
  wait(500ms)
  tab.press("left")
  look(tab)
  expect brightness(color(tab, 336, 150)) < 330 and brightness(color(tab, 288, 150)) < 330
  expect is_dough(color(tab, 240, 150))
}

test "the crossing goes on, with its seeds, if the browser takes its GPU away" {
  set_time_limit(20m)
  tab = open_world()
  tab.press("3")
  drag(tab, (280, 150), (280, 150), held_for: 1s)
  wait(10s)
  lose_gpu(tab)
  look(tab)
  expect shows_van(tab) and across(tab, 100, is_dough) >= 60
  expect any x in [150, 170, 190] { seeds_near(tab, x, 150).size > 15 }
}

// How much of a row near the top of the window is the mainland's grass.
fn grass_along(tab: BrowserTab) -> Int {
  List.filled_by(48, k => color(tab, k * 10, 40)).count(c => is_grass(c))
}

test "a camera that was moved since the crossing's last copy stays there if the GPU is lost" {
  set_time_limit(20m)
  tab = open_world()
  tab.press("5")
  wait(1s)
  drag(tab, (100, 100), (400, 100))
  look(tab)
  grass = grass_along(tab)
  wait(2s)
  lose_gpu(tab)
  look(tab)
  expect tab.is_visible("Back to the van") and grass > 20 and (grass_along(tab) - grass).abs() <= 1
}

// These are 49 pixels from where the sesame is shaken.
fn sesame_patch(tab: BrowserTab) -> List<TestColor> {
  List.filled_by(49, k => color(tab, 361 + k % 7 * 3, 141 + k / 7 * 3))
}

fn toasted_sesame(tab: BrowserTab) -> Int { sesame_patch(tab).count(c => is_pale_gold(c)) }

fn expect_baked(tab: BrowserTab, edge: [Int?], leaf: [Bool], seeds: [(Int, Int)]) {
  expect is_near(tab, 240, 30, c => is_crust(c))
  for k, y in north_edge(tab) {
    expect y is some(baked) and edge[k] is some(raw) and (baked - raw).abs() <= 2
  }

  expect crumb(tab) == leaf
  expect seeds_near(tab, 430, 108).count(at => seeds.has(at)) > seeds.size * 3 / 4
  expect seeds_near(tab, 120, 30).is_empty()
  expect toasted_sesame(tab) > 35 and not sesame_patch(tab).any(c => is_seed(c))
}

// The README gives a loaf's size. A picture that was blank would take about 2 KB.
fn expect_stored_size(tab: BrowserTab) {
  id = (tab.attribute(css(".loaf time"), "id") else "").replace("arrival-", "")
  file = tab.stored_file("loaves/{id}") else panic("the loaf isn't stored")
  expect 2_000_000 < file.body.size < 3_000_000
  expect parcel.unwrap(file.body) is some(stored) and stored.picture.size > 15_000
}

// This is 09:28 on 8 January 2027, and the crossing takes just over two minutes.
const setting_off = 1_799_400_480_000

test "a fold, a leaf and both seeds are baked in place, are all eaten, and stay only on the shelf"
    with Clock = FakeClock { ms: setting_off } {
  set_time_limit(60m)
  tab = open_world()
  tab.set_frame_rate(2)
  wait(50s)
  frame_stretch(tab)
  tab.press("1")
  drag(tab, (240, 130), (240, 0), held_for: 6s)
  wait(1500ms)
  tab.press("4")
  drag(tab, (80, 170), (140, 170))
  wait(57s)
  tab.press("3")
  tab.click("Sesame")
  drag(tab, (370, 150), (370, 150), held_for: 2s)
  tab.press("3")
  drag(tab, (430, 108), (430, 108), held_for: 2s)
  wait(1s)

  // These seeds miss the dough, and are still in the air when the van arrives.
  tab.set_gpu_drawing(true)  // The shelf's picture is drawn then.
  point(tab, 120, 30)
  tab.pointer_down()
  tab.press("3")  // This chooses Sesame for tomorrow.
  wait(1s)
  tab.pointer_up()
  wait(1s)
  tab.press("3")  // The choice has gone, so this doesn't switch it back.
  look_at_stretch(tab)
  expect news(tab) == "Here comes the sun." and not is_near(tab, 240, 30, c => is_crust(c))
  (edge, leaf, seeds) = (north_edge(tab), crumb(tab), seeds_near(tab, 430, 108))
  expect has_fold(edge) and seeds.size > 30
  expect toasted_sesame(tab) < 5 and roughness(tab, 358, 150) > 800
  expect leaf == [true, true, true, true, false, false, false, false]

  // Wherever the day has got to, a browser that takes its GPU away changes none of this, nor the
  // camera that was placed during the baking.
  lose_gpu(tab)
  wait(14s)
  lose_gpu(tab)
  look(tab)
  expect news(tab) == "A mile of bread, and no hurry." and tab.is_visible("Back to the tour")
  expect_baked(tab, edge, leaf, seeds)

  tab.click("Let in the gulls")
  wait(20s)
  lose_gpu(tab)
  wait(18s)
  look(tab)
  expect north_edge(tab).all(y => y is none) and is_sea(color(tab, 240, 40))
  expect every x in 50..170 by 10 { is_road(color(tab, x, 195)) }
  expect seeds_near(tab, 430, 108).is_empty() and seeds_near(tab, 120, 30).is_empty()
  expect toasted_sesame(tab) == 0

  wait(25s)
  expect news(tab) == "The road is clear for tomorrow."
  lose_gpu(tab)
  wait(65s)
  lose_gpu(tab)
  wait(4s)
  expect not tab.is_visible("Back to the van")
  look_at_stretch(tab)
  morning = north_edge(tab)
  expect morning.all(y => y is not none) and not has_fold(morning)
  expect is_dough(color(tab, 110, 170)) and not crumb(tab).has(true)
  expect is_dough(color(tab, 430, 116)) and seeds_near(tab, 430, 108).is_empty()
  expect roughness(tab, 358, 150) < 400
  tab.press("3")
  expect marked(tab) == ["Sesame"]

  reload(tab)
  tab.press("3")
  expect marked(tab) == ["Poppy"]
  open_shelf(tab)
  expect times(tab) == ["Jan 8, 2027, 9:30 AM"]
  expect_stored_size(tab)
  visit(tab, "Jan 8, 2027, 9:30 AM")
  look_at_stretch(tab)
  expect_baked(tab, edge, leaf, seeds)
}
