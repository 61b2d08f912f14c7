import shading { vec2 }
import ./day { Phase }
import ./helpers/measures { stuck_seeds }
import ./seeds { Kind }

// Only the first `length` paces of its dough are worked out, which is quicker on the CPU. This
// isn't in helpers/, since no other module may put a World together.
pub fn short_world(length: F32, today: Day = Day()) -> World {
  var dough = Dough(1, length: length)
  dough.step(coast.paces(today.spilled()), 0)
  World { today, dough, flock: gulls.flock(), camera: Camera(1.6) }
}

// The van is a second from the island.
fn about_to_arrive() -> World {
  var today = Day()
  while today.in_van > 1000 * day.van_speed { today.pass(1000) }
  short_world(60, today: today)
}

test "a pull that's unfinished when the van arrives doesn't hold up the camera" {
  var world = about_to_arrive()
  world.camera.step(world.today, 20)
  world.hear(:press(:knead, vec2(0.2, 0.5)))
  world.hear(:move(vec2(0.2, 0.1)))
  for _ in 0..12 { world.step(1000) }
  expect world.today.phase == :baking and world.camera.view().size.x > 800
}

fn twenty_seconds_out() -> World {
  var world = short_world(110)
  for _ in 0..20 { world.step(1000) }
  world
}

fn in_window(world: World, x: F32) -> Vec2 {
  (coast.road_at(x) - world.camera.view().top_left) / world.camera.view().size
}

// Drags a tool along the road.
fn drag(edit world: World, tool: Tool, from: F32, to: F32) {
  await world.play([:press(tool, in_window(world, from)), :move(in_window(world, to))], 50)
  await world.play([:lift], 50)
  while world.hand is not none { await world.play([], 50) }
}

test "only a blade cuts and only a jar seeds, and each does so where it was dragged" {
  set_time_limit(120s)
  var world = twenty_seconds_out()
  drag(edit world, :slash, 30, 40)
  expect world.dough.cuts.size == 1 and world.dough.seeds.count() == 0
  expect (world.dough.cuts[0].line.center() - coast.road_at(35)).length() < 0.5

  // Even a tap lasts four of these steps.
  drag(edit world, :seeds(:poppy), 60, 60)
  stuck = stuck_seeds(world.dough)
  expect stuck.size > 100 and stuck.all(at => (at - coast.road_at(60)).length() < 5)

  drag(edit world, :knead, 30, 40)
  drag(edit world, :twist, 30, 40)
  expect world.dough.cuts.size == 1 and world.dough.seeds.count() == 120
}

test "two seconds of sesame are 1,200 seeds, and the next shake's poppy comes after them" {
  set_time_limit(120s)
  var world = twenty_seconds_out()
  for kind in [Kind.sesame, Kind.poppy] {
    await world.play([:press(:seeds(kind), in_window(world, 30))], 0)
    for _ in 0..20 { await world.play([], 100) }
    await world.play([:lift], 100)
  }

  kinds = world.dough.seeds.all.items()[..world.dough.seeds.count()].map(seed => seed.kind)
  expect kinds == List.filled(1200, Kind.sesame) + List.filled(1200, Kind.poppy)
}

test "a slash that's still being drawn when the van arrives is baked into the loaf" {
  var world = about_to_arrive()
  await world.play([:press(:slash, in_window(world, 30)), :move(in_window(world, 40))], 0)
  await world.play([], 1000)
  await world.play([:lift], 1000)
  expect world.today.phase == :baking and world.dough.cuts.size == 1
}

const tools: List<Tool> = [:knead, :twist, :seeds(:poppy), :seeds(:sesame), :slash]

fn expect_alike(one: World, other: World) {
  expect one.today == other.today and one.camera == other.camera
  expect await one.dough.save() == await other.dough.save()
  expect one.dough.seeds.all.items() == other.dough.seeds.all.items()
  for x in 0..110 {
    at = coast.road_at(F32(x)) + vec2(0, F32(x % 9))
    expect one.dough.body.at(at) == other.dough.body.at(at)
  }
}

test "a world that's saved and restored carries on exactly as it would have" {
  set_time_limit(120s)
  var world = twenty_seconds_out()
  for tool in tools { drag(edit world, tool, 30, 45) }
  var restored = (await world.save()).restore(world.today, world.camera)
  for _ in 0..2 {
    expect_alike(world, restored)
    for tool in tools {
      drag(edit world, tool, 60, 50)
      drag(edit restored, tool, 60, 50)
    }
  }
}

test "a crossing is saved every ten seconds unless it's held, and a finished loaf just once" {
  set_time_limit(120s)
  var world = twenty_seconds_out(), saved = await world.save()
  for _ in 0..9 { await world.play([], 1000) }
  expect not saved.is_behind(world)
  await world.play([:press(:slash, vec2(0, 0))], 1000)
  expect not saved.is_behind(world)
  await world.play([:lift], 0)
  expect saved.is_behind(world)

  world = about_to_arrive()
  saved = await world.save()
  await world.play([], 1000)
  expect saved.is_behind(world)
  saved = await world.save()
  for _ in 0..20 { await world.play([], 1000) }
  expect not saved.is_behind(world)
    and saved.restore(world.today, world.camera).today.phase == :admiring
  expect saved.is_behind(twenty_seconds_out())
}

// Returns the copy that was made on arrival.
fn play_until_morning(edit world: World) -> SavedWorld {
  await world.play([], 1000)
  arrived = await world.save()
  while world.today.phase != :crossing { await world.play([:let_gulls_in], 1000) }
  arrived
}

test "a GPU that's lost before the morning has been saved doesn't bring back yesterday's loaf" {
  set_time_limit(5m)
  var world = about_to_arrive()
  drag(edit world, :slash, 30, 40)
  drag(edit world, :seeds(:poppy), 30, 40)
  arrived = play_until_morning(edit world)
  expect arrived.restore(arrived.today, world.camera).dough.cuts.size == 1

  back = arrived.restore(world.today, world.camera)
  expect back.today == Day() and back.dough.cuts.is_empty() and back.dough.seeds.count() == 0
  expect back.dough.fallen == world.dough.fallen and arrived.is_behind(back)
}

test "a camera that's placed at any time of day is still there a while after a lost GPU" {
  set_time_limit(5m)
  var world = about_to_arrive(), saved = await world.save()
  phase = Phase.all[each(0..5)]
  while world.today.phase != phase {
    await world.play([:let_gulls_in], 1000)

    // In the baking's first frame, the only copy is still the crossing's.
    if saved.is_behind(world) and phase != :baking { saved = await world.save() }
  }

  await world.play([:look(vec2(0.2, 0.5), Vec2.zero(), 3)], 0)
  var back = saved.restore(world.today, world.camera)
  await back.play([], 200)  // This is too soon for the van to arrive, which takes the camera back.
  expect back.camera.is_free and back.camera.view() == world.camera.view()
}

test "a van that a held hand loses is marked on the right, but only until it arrives" {
  set_time_limit(120s)
  var world = twenty_seconds_out()
  expect world.van_bearing() is none
  await world.play([:press(:slash, vec2(0, 0))], 1000)
  for _ in 0..12 { await world.play([], 1000) }
  expect world.van_bearing() is some(bearing) and bearing.edge.x > 0.99 and bearing.heading.x > 0.9

  world = about_to_arrive()
  await world.play([:look(vec2(0.1, 0.5), Vec2.zero(), 9)], 0)
  expect world.van_bearing() is not none
  await world.play([], 1000)
  expect world.van_bearing() is none
}

test "a world that stands still cuts an unfinished slash, and then carries on from just there" {
  set_time_limit(120s)
  var world = twenty_seconds_out()
  tool = each(Tool.knead, Tool.twist, Tool.seeds(:poppy), Tool.seeds(:sesame), Tool.slash)
  await world.play([:press(tool, in_window(world, 30))], 50)
  var paused = copy world
  last = Input.move(in_window(world, 40))
  await paused.stand_still([last])
  expect paused.dough.cuts.size == (if tool == :slash { 1 } else { 0 })
  for _ in 0..100 { await paused.stand_still([]) }

  await world.play([last, :lift], 500)
  await paused.play([], 500)
  expect_alike(world, paused)
}
