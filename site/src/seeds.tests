import ./coast
import ./dough { Dough }
import ./hand { Tool }
import ./helpers/doughs { risen_for, wait_on, work }
import ./helpers/measures { origin_at, stuck_seeds }
import ./strand { Knot, Link }

test "seeds don't stick to the sea, or to the road ahead of the van" {
  set_time_limit(120s)
  var dough = risen_for(10)
  jar = Tool.seeds(each(Kind.poppy, Kind.sesame))
  work(edit dough, jar, [vec2(30, -40), vec2(40, -40)], tenths: 2)
  work(edit dough, jar, [coast.road_at(70), coast.road_at(80)], tenths: 2)
  expect dough.seeds.count() == 240 and stuck_seeds(dough).is_empty()
}

test "each seed stays on the very dough that it fell on, as that rises and is twisted" {
  set_time_limit(5m)
  var dough = risen_for(25)
  work(edit dough, :seeds(:poppy), [vec2(25, 5), vec2(40, 5)], tenths: 3)
  fell_at = stuck_seeds(dough)
  fell_on = fell_at.map(at => origin_at(dough, at))
  work(edit dough, :twist, [vec2(30, 0)], tenths: 15)
  wait_on(edit dough, 30)

  now_at = stuck_seeds(dough)
  expect now_at.size == fell_at.size > 150
  expect (now_at[100] - fell_at[100]).length() > 8
  for k, at in now_at { expect (origin_at(dough, at) - fell_on[k]).length() < 0.3 }
}

// No seed of a patch is further than this from the first.
fn span(patch: [Vec2]) -> F32 { patch.map(at => (at - patch[0]).length()).max() else 0 }

test "a twist between a patch of each kind draws both into swirls, and changes neither's count" {
  set_time_limit(5m)
  var dough = risen_for(70)
  work(edit dough, :seeds(:poppy), [vec2(30, 4)], tenths: 20)
  work(edit dough, :seeds(:sesame), [vec2(50, 4)], tenths: 10)
  (poppy, sesame) = (stuck_seeds(dough, kind: :poppy), stuck_seeds(dough, kind: :sesame))
  expect poppy.size == 1200 and sesame.size == 600 and span(poppy) < 10 and span(sesame) < 10
  expect poppy.all(at => at.x < 40) and sesame.all(at => at.x > 40)

  work(edit dough, :twist, [vec2(40, 4)], tenths: 30)
  (dark, pale) = (stuck_seeds(dough, kind: :poppy), stuck_seeds(dough, kind: :sesame))
  expect dark.size == 1200 and pale.size == 600 and span(dark) > 14 and span(pale) > 14
  expect stuck_seeds(dough) == dark + pale
}

fn seeded_and_worked(kind: Kind) -> Dough {
  var dough = risen_for(25)
  work(edit dough, :seeds(kind), [vec2(25, -20), vec2(60, 10)], tenths: 5)
  work(edit dough, :slash, [vec2(35, 3), vec2(65, 12)])
  work(edit dough, :knead, [vec2(55, 8), vec2(62, 50)], tenths: 10)
  work(edit dough, :twist, [vec2(50, 5)], tenths: 10)
  wait_on(edit dough, 10)
  dough
}

test "sesame sticks and moves just as poppy does" {
  set_time_limit(5m)
  poppy = stuck_seeds(seeded_and_worked(:poppy), kind: :poppy)
  expect poppy.size > 150 and stuck_seeds(seeded_and_worked(:sesame), kind: :sesame) == poppy
}

test "an opening cut takes the seeds aside" {
  set_time_limit(5m)
  var dough = risen_for(60)
  work(edit dough, :seeds(each(Kind.poppy, Kind.sesame)), [vec2(35, 3)], tenths: 3)
  work(edit dough, :slash, [vec2(20, 3), vec2(50, 3)])
  wait_on(edit dough, 30)
  leaf = Tangle(dough.cut_links(), 30)
  expect stuck_seeds(dough).size > 150
  expect stuck_seeds(dough).all(at => (leaf.nearest(at).at - at).length() > 4)
}

const rock = coast.rocks[3]
const foot = rock.radius - rocks.overhang

// `depth_at` is given a place that's measured from the rock's middle.
fn dough_by_rock(depth_at: pure fn(Vec2) -> F32) -> Sheet {
  Sheet(rock.at - 30, rock.at + 30, at => depth_at(at - rock.at))
}

fn shaken_north_of_rock() -> Seeds {
  var jar = Seeds()
  above = rock.at - vec2(0, foot + 5)
  jar.shake(:poppy, above, above, 500, dough_by_rock(_ => 1), 640)
  jar
}

fn from_rock(jar: Seeds) -> List<Vec2> {
  jar.all.items()[..jar.count()].map(seed => seed.at - rock.at)
}

test "an opening cut pushes seeds up to a rock, but not into it" {
  var jar = shaken_north_of_rock(), nearest: F32 = 99
  west = Knot { at: rock.at - vec2(20, 13), half_width: 10, widening: 0.4 }
  lip = Tangle([Link { from: west, to: Knot { ..west, at: west.at + vec2(40, 0) } }], parting_reach)
  body = dough_by_rock(_ => 1)
  for _ in 0..30 {
    jar.follow(Flow([], 640), body, lip, 0.5)
    for at in from_rock(jar) { nearest = min(nearest, at.length()) }
  }

  expect (nearest - foot).abs() < 0.01
}

test "a seed whose wisp of dough has gone goes back to the rest, but not through a rock" {
  var jar = shaken_north_of_rock()
  before = from_rock(jar)
  to_the_south = dough_by_rock(at => (at.y - foot).clamp(-1, 1))
  jar.follow(Flow([], 640), to_the_south, Tangle([], parting_reach), 0.5)

  expect from_rock(jar).count(at => at.y > foot) > 250
  for k, after in from_rock(jar) {
    expect every share in 0..=50 { before[k].mix(after, F32(share) / 50).length() > foot - 0.3 }
  }
}

test "a seed that goes back to the dough never goes to the part of the ribbon that's still in the van" {
  var jar = shaken_north_of_rock()
  to_the_north = dough_by_rock(at => (-14 - at.y).clamp(-1, 1))
  jar.follow(Flow([], rock.at.x + 5), to_the_north, Tangle([], parting_reach), 0.5)
  expect from_rock(jar).all(at => at.y < -14 and at.x < 5)
}

// A crossing takes 147 of the longest ticks.
test "a jar gives 600 seeds a second for a whole crossing, in any mix, and none takes another's place" {
  set_time_limit(120s)
  (tick, expected) = each((1000, 88_200), (17, 1499), (7, 617), (0, 0))
  sesame_in_three = each(0, 1, 3)
  var jar = Seeds(), fallen = List<Seed>()
  body = dough_by_rock(_ => 1)
  for turn in 0..147 {
    kind = if turn % 3 < sesame_in_three { Kind.sesame } else { Kind.poppy }
    jar.shake(kind, rock.at - 20, rock.at - 10, tick, body, 640)
    fresh = jar.all.items()[fallen.size..jar.count()]
    expect fresh.all(seed => seed.kind == kind)
    fallen.extend(fresh)
  }

  expect fallen.size == expected and jar.all.items().filter(seed => seed.is_stuck) == fallen
}

// How seeds were stored before there was sesame.
data OldSeed is Bytes { at: Vec2, luck: F32, age: F32, is_stuck: Bool }
data OldSeeds is Bytes { all: List<OldSeed>, shaken: Int }

test "seeds that were stored before there was sesame come back as poppy" {
  all = List.filled_by(jar_size, k => OldSeed {
    at: vec2(F32(k), 2),
    luck: 0.5,
    age: 3,
    is_stuck: k < 900,
  })

  saved = bytes.try_decode<SavedSeeds>(bytes.encode(OldSeeds { all, shaken: 1500 }))
    else panic("they can't be read")
  expect saved.restore().count() == 900
  for k, seed in saved.all {
    expect seed == Seed { at: vec2(F32(k), 2), luck: 0.5, age: 3, is_stuck: k < 900, kind: :poppy }
  }
}
