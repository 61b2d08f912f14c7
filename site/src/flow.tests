import shading { vec2 }
import ./coast

const middle = vec2(340, 0)

fn after(stir: Stir, steps: Int, from: Vec2, door: F32 = 640) -> Vec2 {
  flow = Flow([stir], door)
  var at = from
  for _ in 0..steps { at = flow.carry(at) }
  at
}

test "a stir pushes, swells and turns what's near it, and leaves the rest" {
  near = middle + vec2(1, 0)
  push = Stir { at: middle, radius: 30, push: vec2(0, 1) }
  expect (after(push, 1, near) - middle - vec2(1, 1)).length() < 0.02
  expect after(push, 1, middle + vec2(31, 0)) == middle + vec2(31, 0)

  swollen = after(Stir { at: middle, radius: 30, swell: 0.01 }, 69, near)
  expect (swollen - middle - vec2(2, 0)).length() < 0.02
  turned = after(Stir { at: middle, radius: 30, spin: 0.1576 }, 10, near)
  expect (turned - middle - vec2(0, 1)).length() < 0.02
}

test "nothing is pushed past the van's door" (behind: u8, aside: i8) {
  from = middle + vec2(-0.1 - F32(behind) / 10, F32(aside) / 10)
  expect after(Stir { at: middle, radius: 30, push: vec2(3, 0) }, 200, from, door: 340).x < 340
}

test "nothing is pushed through a rock" (aside: i8) {
  rock = coast.rocks[4]
  flow = Flow([Stir { at: rock.at, radius: 30, push: vec2(0, -3) }], 640)
  var at = rock.at + vec2(F32(aside) / 20, 12)
  for _ in 0..60 {
    at = flow.carry(at)
    expect (at - rock.at).length() > rock.radius - rocks.overhang - 0.5
  }
}

// A flick pulls 3.5 paces in a step, which is nearly the width of a small rock's foot.
test "the dough beside a rock never comes from inside it, or from its far side" {
  rock = coast.rocks[each(0..coast.rocks.size)]
  foot = rock.radius - rocks.overhang
  flow = Flow([Stir { at: rock.at, radius: 32, push: vec2(0, each(0.1, 3.5, 9)) }], 640)
  for out in 0..40 {
    for turn in 0..64 {
      to = direction(F32(turn) / 10) * (foot + F32(out) / 4)
      from = to - flow.shift(rock.at + to)
      expect from.length() > foot - 0.01 and from.dot(to) > 0
      expect (flow.carry(rock.at + to) - rock.at).length() > foot - 0.05
    }
  }
}
