// The gulls, which the GPU flies. Each one finds some bread, stands on it until it's gone, wheels
// about for a while, and looks for more.
import gpu
import math { tau }
import shading { Vec2, direction, exp, fract, mix, random, saturate, vec2 }
import ./coast { causeway_length }
import ./feast { Feast }
import ./flow { side_bound }
import ./sheet { Sheet }

const gull_count = 3000

// `height` runs from 0, on the loaf, to 1. A gull that has no perch wheels for `rest` seconds more.
// `guess` is two numbers from 0 to 1, which say where it will look next. It arrives out
// of a `haze`, so that it doesn't pop into a wide view.
pub data Gull {
  at: Vec2,
  heading: Vec2,
  luck: F32,
  guess: Vec2,
  velocity: Vec2 = Vec2.zero(),
  perch: Vec2 = Vec2.zero(),
  has_perch: Bool = false,
  height: F32 = 1,
  rest: F32 = 0,
  haze: F32 = 1,
}

// The gulls wait far out to sea, on both sides.
pub fn flock() -> gpu.Buffer<Gull> {
  gpu.Buffer.filled_by(gull_count, k => {
    side = F32(k & 1) * 2 - 1
    guess = vec2(random(k * 4), random(k * 4 + 1))
    at = vec2(guess.x * 520 - 80, side * (125 + random(k * 4 + 2) * 190))
    Gull { at, heading: vec2(0, -side), luck: random(k * 4 + 3), guess }
  })
}

pub fn feed(edit gulls: gpu.Buffer<Gull>, bread: Sheet, meal: Feast, seconds: F32) {
  gulls.each((_, edit gull) => {
    gull.rest -= seconds
    gull.haze = max(gull.haze - seconds, 0)
    if gull.has_perch {
      gull.has_perch = meal.respite(gull.perch, bread.at(gull.perch).depth) > 0
      gull.rest = gull.luck.powi(3) * 22
    } else if gull.rest < 0 {
      gull.look_for_bread(bread, meal)
    }

    gull.fly_to(if gull.has_perch { gull.perch } else { gull.place_in_wheel(meal) }, seconds)
  })
}

pub fn scatter(edit gulls: gpu.Buffer<Gull>, seconds: F32) {
  gulls.each((_, edit gull) => {
    gull.has_perch = false
    gull.fly_to(gull.at + direction(gull.luck * 4 - 2) * 100, seconds)
  })
}

// A good perch is one that will last until the gull gets there, but not for long after.
fn Gull.look_for_bread(edit self, bread: Sheet, meal: Feast) {
  for _ in 0..12 {
    @guess = (@guess + vec2(0.7548777, 0.5698403)).map(fract)
    @perch = vec2(meal.front + mix(-90, 170, @guess.x), mix(-side_bound, side_bound, @guess.y))
    depth = bread.at(@perch).depth
    @has_perch =
      depth > 0.05 and @perch.x < causeway_length and 35 < meal.respite(@perch, depth) < 200
    if @has_perch { return }
  }
}

fn Gull.place_in_wheel(self, meal: Feast) -> Vec2 {
  angle = @luck * 50 * tau + meal.front * 0.022
  vec2(meal.front - 20, 0) + direction(angle) * vec2(150, 105) * (0.55 + fract(@luck * 313) * 0.5)
}

fn Gull.fly_to(edit self, goal: Vec2, seconds: F32) {
  distance = (goal - @at).length()
  speed = min(distance * 2, 44 + @luck * 20)
  @velocity =
    ((goal - @at).normalize_or_zero() * speed).mix(@velocity, exp(-seconds * (7 - @height * 4)))
  @at += @velocity * seconds
  if @velocity.length() > 2 { @heading = @velocity.normalize_or_zero() }

  wanted_height = if @has_perch { saturate(distance / 20 - 0.08) } else { 1 }
  @height = mix(wanted_height, @height, exp(-seconds * 6))
}
