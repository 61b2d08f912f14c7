import ./coast
import ./strand { Knot, Link }

const rock = coast.rocks[3]
const foot = rock.radius - rocks.overhang

// `depth_at` is given a place that's measured from the rock's middle.
fn dough_by_rock(depth_at: pure fn(Vec2) -> F32) -> Sheet {
  Sheet(rock.at - 30, rock.at + 30, at => depth_at(at - rock.at))
}

fn shaken_north_of_rock() -> Seeds {
  var poppy = Seeds()
  jar = rock.at - vec2(0, foot + 5)
  poppy.shake(jar, jar, 500, dough_by_rock(_ => 1), 640)
  poppy
}

fn from_rock(poppy: Seeds) -> List<Vec2> {
  poppy.all.items()[..poppy.count()].map(seed => seed.at - rock.at)
}

test "an opening cut pushes seeds up to a rock, but not into it" {
  var poppy = shaken_north_of_rock(), nearest: F32 = 99
  west = Knot { at: rock.at - vec2(20, 13), half_width: 10, widening: 0.4 }
  lip = Tangle([Link { from: west, to: Knot { ..west, at: west.at + vec2(40, 0) } }], parting_reach)
  body = dough_by_rock(_ => 1)
  for _ in 0..30 {
    poppy.follow(Flow([], 640), body, lip, 0.5)
    for at in from_rock(poppy) { nearest = min(nearest, at.length()) }
  }

  expect (nearest - foot).abs() < 0.01
}

test "a seed whose wisp of dough has gone goes back to the rest, but not through a rock" {
  var poppy = shaken_north_of_rock()
  before = from_rock(poppy)
  to_the_south = dough_by_rock(at => (at.y - foot).clamp(-1, 1))
  poppy.follow(Flow([], 640), to_the_south, Tangle([], parting_reach), 0.5)

  expect from_rock(poppy).count(at => at.y > foot) > 250
  for k, after in from_rock(poppy) {
    expect every share in 0..=50 { before[k].mix(after, F32(share) / 50).length() > foot - 0.3 }
  }
}

test "a seed that goes back to the dough never goes to the part of the ribbon that's still in the van" {
  var poppy = shaken_north_of_rock()
  to_the_north = dough_by_rock(at => (-14 - at.y).clamp(-1, 1))
  poppy.follow(Flow([], rock.at.x + 5), to_the_north, Tangle([], parting_reach), 0.5)
  expect from_rock(poppy).all(at => at.y < -14 and at.x < 5)
}

// A crossing takes 147 of the longest ticks.
test "a jar gives 600 seeds a second for a whole crossing, and none takes another's place" {
  set_time_limit(120s)
  (tick, expected) = each((1000, 88_200), (17, 1499), (7, 617), (0, 0))
  var poppy = Seeds(), fallen = List<Seed>()
  body = dough_by_rock(_ => 1)
  for _ in 0..147 {
    poppy.shake(rock.at - 20, rock.at - 10, tick, body, 640)
    fallen.extend(poppy.all.items()[fallen.size..poppy.count()])
  }

  expect fallen.size == expected and poppy.all.items().filter(seed => seed.is_stuck) == fallen
}
