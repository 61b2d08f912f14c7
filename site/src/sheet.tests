import math { tau }
import ./flow { Stir }

// Near the island, an F32 has the fewest digits to spare for a small step.
const middle = vec2(610, 0)

// A thin bar of dough.
fn bar_depth(at: Vec2) -> F32 {
  (1 - ((at - middle) / vec2(8, 2)).length_squared()).clamp(-1, 1)
}

fn after(stir: Stir, steps: Int) -> Sheet {
  var body = Sheet(vec2(-65, -14), vec2(630, 14), bar_depth)
  motion = Flow([stir], 640)
  for _ in 0..steps { body.follow(motion, Tangle([], 3), Tangle([], 3)) }
  body
}

test "a thousand tiny steps move the dough's edge as far as they move a seed, without blurring it" {
  set_time_limit(10m)
  stir = Stir { at: middle, radius: 30, swell: 0.0003, spin: each(0, 0.002) }
  (body, motion) = (after(stir, 1000), Flow([stir], 640))
  for k in 0..12 {
    start = middle + direction(F32(k) * tau / 12) * vec2(8, 2)
    var seed = start
    for _ in 0..1000 { seed = motion.carry(seed) }
    expect (seed - start).length() > 0.6
    expect (body.at(seed).origin - start).length() < 0.05

    // The grid rounds off the bar's tips by a quarter of a cell, as much in 100 steps as in 1000.
    expect body.at(seed).depth.abs() < 0.2
  }
}
