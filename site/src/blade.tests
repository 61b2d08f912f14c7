// Where a stroke cuts. cut.tests has how a cut then opens.
import math { pi, tau }
import random
import shading { direction, vec2 }
import ./coast
import ./dough { Dough }
import ./flow { Flow }
import ./hand { Tool }
import ./helpers/doughs { in_deep_dough, risen_for, stroke, wait_on, work }
import ./helpers/measures { covers, has_cuts_on_dough, is_in_one_piece, stuck_seeds, width_of }
import ./world { Input, World, short_world }

test "a path that leaves the dough and comes back makes two cuts, and a graze makes none" {
  path = List.filled_by(40, k => vec2(F32(k), 0))
  cuts = cuts_along(path, List.filled_by(40, k => if k <= 10 or 15 <= k <= 16 or k >= 20 {
    F32(1)
  } else {
    -1
  }))

  expect cuts.map(slash => slash.line.length().round()) == [10, 19]
  expect cuts_along([], []).is_empty()
}

// The corners are anywhere on a stretch that has no rocks.
test "every part of a stroke that's on dough is cut, however long it is" (corners: List<(u8, i8)>) {
  places = corners[..min(corners.size, 12)].map(((x, y)) => vec2(F32(x) - 300, F32(y)))
  var cuts = in_deep_dough(stroke(:slash, [vec2(-400, 0)] + places).path)
  for edit slash in cuts { slash.follow(Flow([], 640), 0.017) }

  // A cut rounds off the corners.
  lines = strand.Tangle(cuts.flat_map(slash => slash.line.links()), 9)
  for place in places { expect (lines.nearest(place).at - place).length() < 5 }
}

test "a stroke is cut every 160 paces, and right to its end" {
  places = each(10..820)
  path = List.filled_by(places, k => vec2(F32(k) * 0.4, 0))
  lengths = in_deep_dough(path).map(slash => slash.line.length())
  expect lengths.size > 0 and lengths.sum() > F32(places - 1) * 0.4 - 2
  expect lengths[..lengths.size - 1].all(length => length > 159)
    and lengths.all(length => length < 163)
}

test "four paces of stroke make a cut, however it bends" (angle: u8) {
  corner = vec2(340, 0)
  places = [corner - vec2(2, 0), corner, corner + direction(F32(angle) / 256 * tau) * 2.4]
  expect in_deep_dough(stroke(:slash, places).path).size == 1
}

test "a blade cuts neither the sea nor the road ahead of the van" {
  var dough = risen_for(9)
  work(edit dough, :slash, [vec2(20, -40), vec2(50, -30)])
  work(edit dough, :slash, [coast.road_at(50), coast.road_at(70)])
  expect dough.cuts.is_empty()
}

test "a slash that begins far out to sea still cuts the dough when it gets there" {
  set_time_limit(120s)
  var dough = risen_for(20)
  work(edit dough, :slash, [vec2(300, 4), vec2(30, 4)])
  expect not dough.cuts.is_empty()
}

test "a frenzy of slashes in one place blunts the blade, and doesn't burst the dough" {
  set_time_limit(5m)
  var dough = risen_for(20)
  expect not dough.has_blunted_blade()
  for k in 0..85 {
    work(edit dough, :slash, [vec2(33, 5), vec2(38, F32(k % 7))])
    dough.step(dough.door, 250)
  }

  wait_on(edit dough, 30)
  expect dough.cuts.size == 80 and dough.has_blunted_blade() and is_in_one_piece(dough)
  expect dough.cuts.all(slash => covers(dough, slash.line.center()))
}

// What's east of the van's door hasn't fallen yet.
fn shows(dough: Dough, at: Vec2) -> Bool { covers(dough, at) and at.x < dough.door }

// How far along a straight stroke each stretch of dough begins and ends.
fn crossings(dough: Dough, from: Vec2, to: Vec2) -> List<(F32, F32)> {
  var found = List<(F32, F32)>(), was_on_dough = false
  for k in 0..((to - from).length() * 20).to_int_clamped() {
    along = F32(k) / 20
    at = from + (to - from).normalize_or_zero() * along
    is_on_dough = shows(dough, at)
    if is_on_dough and not was_on_dough { found.push((along, along)) }
    if is_on_dough { found[found.size - 1].1 = along }
    was_on_dough = is_on_dough
  }

  found
}

// Each crossing of four paces has one cut, to within two paces of each edge, and none is off the
// dough.
fn expect_crossings_cut(dough: Dough, fresh: [Cut], from: Vec2, to: Vec2) {
  spans = fresh.map(slash => {
    distances = slash.line.knots.map(knot => (knot.at - from).length())
    (distances[0], distances[distances.size - 1])
  })

  for (near, far) in crossings(dough, from, to) {
    if far - near < 4 { continue }
    expect spans.filter(((start, end)) => start < far and end > near) is [(first, last)]
      and first <= near + 2
      and last >= far - 2
  }

  expect fresh.all(slash => slash.line.knots.all(knot => covers(dough, knot.at)))
}

// Dough with a fold pulled or a spiral wound from one of its edges, and a place near that.
fn drawn_out(edit rng: random.Rng) -> (Dough, Vec2) {
  var dough = risen_for(26 + rng.below(35))
  outward = vec2(F32(rng.float()) - 0.5, F32(rng.below(2)) * 2 - 1)
  from = vec2(45 + F32(rng.float()) * 40, 6) + outward * (10 + F32(rng.float()) * 14)
  (tool, steps) = if rng.below(2) == 0 { (Tool.twist, 80) } else { (Tool.knead, 22) }
  work(edit dough, tool, [from, from + outward * 45], tenths: steps)
  (dough, from + outward * 10)
}

fn somewhere_near(edit rng: random.Rng, at: Vec2) -> Vec2 {
  at + direction(F32(rng.float()) * tau) * (F32(rng.float()).sqrt() * 30)
}

// Each stroke is tried on a copy, so that the blade never gets blunt.
fn cuts_for(take dough: Dough, places: [Vec2]) -> List<Cut> {
  work(edit dough, :slash, places)
  dough.cuts
}

test "whatever the dough's shape, a stroke cuts wherever it crosses four paces of it" {
  set_time_limit(10m)
  var rng = random.new(each(0..6))
  (dough, middle) = drawn_out(edit rng)
  for _ in 0..300 {
    (from, to) = (somewhere_near(edit rng, middle), somewhere_near(edit rng, middle))
    expect_crossings_cut(dough, cuts_for(dough, [from, to]), from, to)
  }
}

fn ring_around(at: Vec2, radius: F32) -> List<Vec2> {
  List.filled_by(16, k => at + direction(F32(k) * tau / 16) * radius)
}

fn is_well_inside(dough: Dough, at: Vec2) -> Bool {
  shows(dough, at) and ring_around(at, 2).all(near => shows(dough, near))
}

test "whatever the dough's shape, a stroke that wanders two paces inside its edge is unbroken" {
  set_time_limit(10m)
  var rng = random.new(each(6..10)), tried = 0
  (dough, middle) = drawn_out(edit rng)
  while tried < 60 {
    var path: List<Vec2> = [somewhere_near(edit rng, middle)], angle = F32(rng.float()) * tau
    if not is_well_inside(dough, path[0]) { continue }

    // It goes straight on for as long as it can, so it mostly follows the edge.
    for _ in 0..5 + rng.below(300) {
      ahead = path[path.size - 1] + direction(angle)
      if path.size < 155 and is_well_inside(dough, ahead) { path.push(ahead) } else { angle += 0.3 }
    }

    if path.size < 5 { continue }
    expect cuts_for(dough, path) is [whole]
      and (whole.line.knots[0].at - path[0]).length() < 0.5
      and (whole.line.knots[whole.line.knots.size - 1].at - path[path.size - 1]).length() < 0.5
    tried += 1
  }
}

// A cut is never shorter than 2.5 paces, so its tips can overhang a coil that's squeezed thinner.
fn is_by_dough(dough: Dough, at: Vec2) -> Bool {
  ring_around(at, 0.6).any(near => covers(dough, near))
}

test "cuts across folds and coils open and stay on them, and neither dough nor a seed comes off" {
  set_time_limit(10m)
  var rng = random.new(each(10..14))
  var (dough, middle) = drawn_out(edit rng)
  work(edit dough, :seeds(:poppy), [middle, vec2(middle.x, 6)], tenths: 1)
  seed_count = stuck_seeds(dough).size
  while dough.cuts.size < 10 {
    work(edit dough, :slash, [somewhere_near(edit rng, middle), somewhere_near(edit rng, middle)])
  }

  for _ in 0..60 { dough.step(dough.door, 500) }
  expect is_in_one_piece(dough)
  expect stuck_seeds(dough).count(at => covers(dough, at)) == seed_count
  for slash in dough.cuts {
    expect width_of(slash) > 1 and covers(dough, slash.line.knots[slash.line.knots.size / 2].at)
    expect slash.line.knots.all(knot => is_by_dough(dough, knot.at))
  }
}

// These are places in a window of 960 by 600, where a pace is five pixels.
fn pixel(x: F32, y: F32) -> Vec2 { vec2(x / 960, y / 600) }

fn pass_frames(edit world: World, frames: Int) {
  for _ in 0..frames { await world.play([], 250) }
}

// The camera was stopped 15 seconds after the page opened, and that was 25 seconds ago.
fn left_to_rise() -> World {
  var world = short_world(170)
  for _ in 0..26 { await world.play([], 1000) }  // This is the van's head start.
  pass_frames(edit world, 60)
  world.camera.look(vec2(0.5, 0.5), Vec2.zero(), 1)
  for _ in 0..25 { await world.play([], 1000) }
  world
}

// Returns the cuts that the stroke makes.
fn slash_along(edit world: World, places: [Vec2]) -> List<Cut> {
  earlier = world.dough.cuts.size
  await world.play([Input.press(:slash, places[0])] + places.map(at => Input.move(at)) + [:lift], 0)
  world.dough.cuts[earlier..]
}

// Checks the cuts that a straight stroke makes, and returns how many there are.
fn slash_across(edit world: World, from: Vec2, to: Vec2) -> Int {
  fresh = slash_along(edit world, [from, to])
  (start, end) = (world.camera.place_under(from), world.camera.place_under(to))
  expect_crossings_cut(world.dough, fresh, start, end)
  fresh.size
}

test "strokes across a pulled fold each make a cut, which opens and leaves the fold joined on" {
  set_time_limit(5m)
  var world = left_to_rise()
  await world.play([:press(:knead, pixel(300, 180))], 250)
  for k in 1..=6 {
    await world.play([:move(pixel(300, 180 - F32(k) * 170 / 6))], 250)
  }

  await world.play([:lift], 250)
  pass_frames(edit world, 15)
  world.camera.look(vec2(0.5, 0.5), vec2(0, 0.2), 1)

  for (y, count) in [(F32(235), 0), (280, 1), (300, 1)] {
    expect slash_across(edit world, pixel(220, y), pixel(390, y)) == count
  }

  pass_frames(edit world, 60)
  expect world.dough.cuts.all(opened => width_of(opened) > 2)
  expect has_cuts_on_dough(world.dough) and is_in_one_piece(world.dough)
}

test "strokes through an open spiral cut its coils, and not the sea between them" {
  set_time_limit(5m)
  var world = left_to_rise()
  await world.play([:press(:twist, pixel(280, 195))], 0)
  pass_frames(edit world, 60)
  counts = List.filled_by(6, k => {
    reach = direction(F32(k) * pi / 6) * 95
    slash_across(
      edit world,
      pixel(280 - reach.x, 195 - reach.y),
      pixel(280 + reach.x, 195 + reach.y),
    )
  })

  // Nine of the crossings are four paces wide or more.
  expect counts.sum() >= 9
}

test "a stroke that follows the edge, two and a half paces inside it, makes one cut" {
  set_time_limit(5m)
  var world = left_to_rise()
  view = world.camera.view()
  for west in 40..=100 by 10 {
    places = List.filled_by(21, k => {
      column = List.filled_by(600, y => vec2(F32(west + k), F32(y) / 10 - 60))
      edge = column.first_where(at => covers(world.dough, at)) else panic("there's no dough")
      (edge + vec2(0, 2.5) - view.top_left) / view.size
    })

    lengths = slash_along(edit world, places).map(fresh => fresh.line.length())
    expect lengths is [whole] and whole > 19
  }
}
