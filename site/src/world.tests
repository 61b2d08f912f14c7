import math { pi }
import shading { direction, vec2 }
import ./cut { Cut }
import ./day { Phase }
import ./dough { expect_crossings_cut }
import ./helpers/measures { covers, has_cuts_on_dough, is_in_one_piece, stuck_seeds, width_of }
import ./seeds { Kind }

// Only the first `length` paces of its dough are worked out, which is quicker on the CPU. This
// isn't in helpers/, since no other module may put a World together.
pub fn short_world(length: F32, today: Day = Day()) -> World {
  var loaf = Dough(1, length: length)
  loaf.step(coast.paces(today.spilled()), 0)
  World { today, loaf, flock: gulls.flock(), camera: Camera(1.6) }
}

// The van is a second from the island.
fn about_to_arrive() -> World {
  var today = Day()
  while today.in_van > 1000 * day.van_speed { today.pass(1000) }
  short_world(60, today: today)
}

test "a pull that's unfinished when the van arrives doesn't hold up the camera" {
  var world = about_to_arrive()
  world.camera.step(world.today, 20)
  world.hear(:press(:knead, vec2(0.2, 0.5)))
  world.hear(:move(vec2(0.2, 0.1)))
  for _ in 0..12 { world.step(1000) }
  expect world.today.phase == :baking and world.camera.view().size.x > 800
}

fn twenty_seconds_out() -> World {
  var world = short_world(110)
  for _ in 0..20 { world.step(1000) }
  world
}

fn in_window(world: World, x: F32) -> Vec2 {
  (coast.road_at(x) - world.camera.view().top_left) / world.camera.view().size
}

// Drags a tool along the road.
fn drag(edit world: World, tool: Tool, from: F32, to: F32) {
  await world.play([:press(tool, in_window(world, from)), :move(in_window(world, to))], 50)
  await world.play([:lift], 50)
  while world.hand is not none { await world.play([], 50) }
}

test "only a blade cuts and only a jar seeds, and each does so where it was dragged" {
  set_time_limit(120s)
  var world = twenty_seconds_out()
  drag(edit world, :slash, 30, 40)
  expect world.loaf.cuts.size == 1 and world.loaf.seeds.count() == 0
  expect (world.loaf.cuts[0].line.center() - coast.road_at(35)).length() < 0.5

  // Even a tap lasts four of these steps.
  drag(edit world, :seeds(:poppy), 60, 60)
  stuck = stuck_seeds(world.loaf)
  expect stuck.size > 100 and stuck.all(at => (at - coast.road_at(60)).length() < 5)

  drag(edit world, :knead, 30, 40)
  drag(edit world, :twist, 30, 40)
  expect world.loaf.cuts.size == 1 and world.loaf.seeds.count() == 120
}

test "two seconds of sesame are 1,200 seeds, and the next shake's poppy comes after them" {
  set_time_limit(120s)
  var world = twenty_seconds_out()
  for kind in [Kind.sesame, Kind.poppy] {
    await world.play([:press(:seeds(kind), in_window(world, 30))], 0)
    for _ in 0..20 { await world.play([], 100) }
    await world.play([:lift], 100)
  }

  kinds = world.loaf.seeds.all.items()[..world.loaf.seeds.count()].map(seed => seed.kind)
  expect kinds == List.filled(1200, Kind.sesame) + List.filled(1200, Kind.poppy)
}

test "a slash that's still being drawn when the van arrives is baked into the loaf" {
  var world = about_to_arrive()
  await world.play([:press(:slash, in_window(world, 30)), :move(in_window(world, 40))], 0)
  await world.play([], 1000)
  await world.play([:lift], 1000)
  expect world.today.phase == :baking and world.loaf.cuts.size == 1
}

const tools: List<Tool> = [:knead, :twist, :seeds(:poppy), :seeds(:sesame), :slash]

fn expect_alike(one: World, other: World) {
  expect one.today == other.today and one.camera == other.camera
  expect await one.loaf.save() == await other.loaf.save()
  expect one.loaf.seeds.all.items() == other.loaf.seeds.all.items()
  for x in 0..110 {
    at = coast.road_at(F32(x)) + vec2(0, F32(x % 9))
    expect one.loaf.body.at(at) == other.loaf.body.at(at)
  }
}

test "a world that's saved and restored carries on exactly as it would have" {
  set_time_limit(120s)
  var world = twenty_seconds_out()
  for tool in tools { drag(edit world, tool, 30, 45) }
  var restored = (await world.save()).restore(world.today, world.camera)
  for _ in 0..2 {
    expect_alike(world, restored)
    for tool in tools {
      drag(edit world, tool, 60, 50)
      drag(edit restored, tool, 60, 50)
    }
  }
}

test "a crossing is saved every ten seconds unless it's held, and a finished loaf just once" {
  set_time_limit(120s)
  var world = twenty_seconds_out(), saved = await world.save()
  for _ in 0..9 { await world.play([], 1000) }
  expect not saved.is_behind(world)
  await world.play([:press(:slash, vec2(0, 0))], 1000)
  expect not saved.is_behind(world)
  await world.play([:lift], 0)
  expect saved.is_behind(world)

  world = about_to_arrive()
  saved = await world.save()
  await world.play([], 1000)
  expect saved.is_behind(world)
  saved = await world.save()
  for _ in 0..20 { await world.play([], 1000) }
  expect not saved.is_behind(world)
    and saved.restore(world.today, world.camera).today.phase == :admiring
  expect saved.is_behind(twenty_seconds_out())
}

// Returns the copy that was made on arrival.
fn play_until_morning(edit world: World) -> SavedWorld {
  await world.play([], 1000)
  arrived = await world.save()
  while world.today.phase != :crossing { await world.play([:let_gulls_in], 1000) }
  arrived
}

test "a GPU that's lost before the morning has been saved doesn't bring back yesterday's loaf" {
  set_time_limit(5m)
  var world = about_to_arrive()
  drag(edit world, :slash, 30, 40)
  drag(edit world, :seeds(:poppy), 30, 40)
  arrived = play_until_morning(edit world)
  expect arrived.restore(arrived.today, world.camera).loaf.cuts.size == 1

  back = arrived.restore(world.today, world.camera)
  expect back.today == Day() and back.loaf.cuts.is_empty() and back.loaf.seeds.count() == 0
  expect back.loaf.fallen == world.loaf.fallen and arrived.is_behind(back)
}

test "a camera that's placed at any time of day is still there a while after a lost GPU" {
  set_time_limit(5m)
  var world = about_to_arrive(), saved = await world.save()
  phase = Phase.all[each(0..5)]
  while world.today.phase != phase {
    await world.play([:let_gulls_in], 1000)

    // In the baking's first frame, the only copy is still the crossing's.
    if saved.is_behind(world) and phase != :baking { saved = await world.save() }
  }

  await world.play([:look(vec2(0.2, 0.5), Vec2.zero(), 3)], 0)
  var back = saved.restore(world.today, world.camera)
  await back.play([], 200)  // This is too soon for the van to arrive, which takes the camera back.
  expect back.camera.is_free and back.camera.view() == world.camera.view()
}

test "a van that a held hand loses is marked on the right, but only until it arrives" {
  set_time_limit(120s)
  var world = twenty_seconds_out()
  expect world.van_bearing() is none
  await world.play([:press(:slash, vec2(0, 0))], 1000)
  for _ in 0..12 { await world.play([], 1000) }
  expect world.van_bearing() is some(bearing) and bearing.edge.x > 0.99 and bearing.heading.x > 0.9

  world = about_to_arrive()
  await world.play([:look(vec2(0.1, 0.5), Vec2.zero(), 9)], 0)
  expect world.van_bearing() is not none
  await world.play([], 1000)
  expect world.van_bearing() is none
}

test "a world that stands still cuts an unfinished slash, and then carries on from just there" {
  set_time_limit(120s)
  var world = twenty_seconds_out()
  tool = each(Tool.knead, Tool.twist, Tool.seeds(:poppy), Tool.seeds(:sesame), Tool.slash)
  await world.play([:press(tool, in_window(world, 30))], 50)
  var paused = copy world
  last = Input.move(in_window(world, 40))
  await paused.stand_still([last])
  expect paused.loaf.cuts.size == (if tool == :slash { 1 } else { 0 })
  for _ in 0..100 { await paused.stand_still([]) }

  await world.play([last, :lift], 500)
  await paused.play([], 500)
  expect_alike(world, paused)
}

// These are places in a window of 960 by 600, where a pace is five pixels.
fn pixel(x: F32, y: F32) -> Vec2 { vec2(x / 960, y / 600) }

fn pass_frames(edit world: World, frames: Int) {
  for _ in 0..frames { await world.play([], 250) }
}

// The camera was stopped 15 seconds after the page opened, and that was 25 seconds ago.
fn left_to_rise() -> World {
  var world = short_world(170)
  for _ in 0..head_start { world.step(1000) }
  pass_frames(edit world, 60)
  world.camera.look(vec2(0.5, 0.5), Vec2.zero(), 1)
  for _ in 0..25 { world.step(1000) }
  world
}

// Returns the cuts that the stroke makes.
fn slash_along(edit world: World, stroke: [Vec2]) -> List<Cut> {
  earlier = world.loaf.cuts.size
  await world.play([Input.press(:slash, stroke[0])] + stroke.map(at => Input.move(at)) + [:lift], 0)
  world.loaf.cuts[earlier..]
}

// Checks the cuts that a straight stroke makes, and returns how many there are.
fn slash_across(edit world: World, from: Vec2, to: Vec2) -> Int {
  fresh = slash_along(edit world, [from, to])
  (start, end) = (world.camera.place_under(from), world.camera.place_under(to))
  expect_crossings_cut(world.loaf, fresh, start, end)
  fresh.size
}

test "strokes across a pulled fold each make a cut, which opens and leaves the fold joined on" {
  set_time_limit(5m)
  var world = left_to_rise()
  await world.play([:press(:knead, pixel(300, 180))], 250)
  for k in 1..=6 {
    await world.play([:move(pixel(300, 180 - F32(k) * 170 / 6))], 250)
  }

  world.hear(:lift)
  pass_frames(edit world, 16)
  world.hear(:look(vec2(0.5, 0.5), vec2(0, 0.2), 1))

  for (y, count) in [(F32(235), 0), (280, 1), (300, 1)] {
    expect slash_across(edit world, pixel(220, y), pixel(390, y)) == count
  }

  pass_frames(edit world, 60)
  expect world.loaf.cuts.all(opened => width_of(opened) > 2)
  expect has_cuts_on_dough(world.loaf) and is_in_one_piece(world.loaf)
}

test "strokes through an open spiral cut its coils, and not the sea between them" {
  set_time_limit(5m)
  var world = left_to_rise()
  await world.play([:press(:twist, pixel(280, 195))], 0)
  pass_frames(edit world, 60)
  counts = List.filled_by(6, k => {
    reach = direction(F32(k) * pi / 6) * 95
    slash_across(
      edit world,
      pixel(280 - reach.x, 195 - reach.y),
      pixel(280 + reach.x, 195 + reach.y),
    )
  })

  // Nine of the crossings are four paces wide or more.
  expect counts.sum() >= 9
}

test "a stroke that follows the edge, two and a half paces inside it, makes one cut" {
  set_time_limit(5m)
  var world = left_to_rise()
  view = world.camera.view()
  for west in 40..=100 by 10 {
    stroke = List.filled_by(21, k => {
      column = List.filled_by(600, y => vec2(F32(west + k), F32(y) / 10 - 60))
      edge = column.first_where(at => covers(world.loaf, at)) else panic("there's no dough")
      (edge + vec2(0, 2.5) - view.top_left) / view.size
    })

    lengths = slash_along(edit world, stroke).map(fresh => fresh.line.length())
    expect lengths is [whole] and whole > 19
  }
}
