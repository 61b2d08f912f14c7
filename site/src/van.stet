// The bread van.
import math { pi }
import shading { Quad, Rgba, Vec2, direction, fract, sin, smoothstep, srgb, vec2 }
import ./coast
import ./day { Day }
import ./paint { Shot, box, coat, oval, seen_facing, shadow, sunward }

const paintwork = srgb(0xd4402e)
const cream = srgb(0xfbf0d8)
const glass = srgb(0x27485a)
const rubber = srgb(0x1c1c20)
const crust = srgb(0xcf8a35)

pub const half_width: F32 = 3.3

pub data Van { at: Vec2, heading: Vec2, is_door_open: Bool }

pub fn Van.of(today: Day) -> Van {
  x = coast.paces(today.van)
  if today.phase == :homeward { return homeward(x) }
  Van { at: coast.road_at(x), heading: coast.road_heading(x), is_door_open: true }
}

// The van spends the two ends of its trip home in turning round, and drives faster in between.
fn homeward(due_at: F32) -> Van {
  start = coast.paces(day.van_lead)
  left = (due_at - start) / coast.causeway_length
  x = start + smoothstep(0.06, 0.94, left) * coast.causeway_length
  turn = (smoothstep(1, 0.9, left) + smoothstep(0.1, 0, left)) * pi
  Van {
    at: coast.road_at(x) + vec2(sin(turn) * 5, 0),
    heading: coast.road_heading(x).rotate(direction(turn)),
    is_door_open: false,
  }
}

pub fn Van.quad(self) -> Quad { Quad.square(@at, 21) }

pub fn Van.color_at(self, place: Vec2, shot: Shot) -> Rgba {
  heading = @heading.rotate(direction(sin(shot.time * 13) * 0.008))
  (at, sun) = (seen_facing(place - @at, heading), seen_facing(sunward, heading))

  // Most parts come in pairs, so they're drawn on one side and mirrored.
  side = vec2(at.x, at.y.abs())
  body = min(box(at + vec2(1.5, 0), vec2(4.9, half_width), 0.8), box(at, vec2(6.4, 2.9), 1.8))
  wheels = box(vec2(at.x.abs(), side.y) - vec2(3.8, 3), vec2(1.15, 0.6), 0.35)
  mirrors = box(side - vec2(2.9, 3.7), vec2(0.22, 0.55), 0.2)
  windshield = max(((at + vec2(3, 0)).length() - 6.6).abs() - 0.65, max(side.y - 2.5, -at.x))
  roof = box(at + vec2(1.8, 0), vec2(4.3, 2.6), 0.9)
  gleam = 1 + smoothstep(-1.6, 0, body) * ((at / vec2(6.4, 3.3)).dot(sun) * 0.4 - 0.2)

  var color = shadow(box(at + sun * 1.6, vec2(6.4, 3.4), 1.5), 0.8)
  coat(edit color, rubber, shot.cover(wheels))
  coat(edit color, cream * 0.6, shot.cover(box(at - vec2(6.2, 0), vec2(0.55, 2.5), 0.5)))
  coat(edit color, paintwork * 0.8, shot.cover(min(mirrors, @doors(at, shot.time))))
  coat(edit color, paintwork * gleam, shot.cover(body))
  coat(edit color, glass * (1.5 + sin(at.y * 1.2 + at.x) * 0.7), shot.cover(windshield))
  coat(edit color, cream * 1.2, shot.cover(oval(side - vec2(5.7, 1.8), vec2(0.4, 0.55))))
  coat(edit color, cream * gleam, shot.cover(roof))
  paint_sign(edit color, at + vec2(1.8, 0), sun, shot)
  coat(edit color, cream, exhaust(at, shot.time))
  color
}

// The engine putters out puffs, which spread and fade as they're left behind.
fn exhaust(at: Vec2, time: F32) -> F32 {
  var thickness: F32 = 0
  for puff in 0..4 {
    age = fract(time * 0.55 + F32(puff) / 4)
    distance = (at - vec2(-5.6, 3.7) - vec2(-9, 4) * age).length() / (0.6 + age * 1.8)
    thickness += smoothstep(1, 0.5, distance) * (1 - age).powi(2) * smoothstep(0, 0.08, age)
  }

  thickness * 0.6
}

// The back doors swing on their hinges, a little out of time with each other.
fn Van.doors(self, at: Vec2, time: F32) -> F32 {
  angle: F32 = if @is_door_open { 2.6 + sin(time * 3.1 + at.y.sign()) * 0.2 } else { -pi / 2 }
  from_hinge = seen_facing(vec2(at.x + 6.3, at.y.abs() - 3.1), direction(angle))
  box(from_hinge - vec2(1.5, 0), vec2(1.6, 0.28), 0.15)
}

// There's a plaster loaf on the roof.
fn paint_sign(edit color: Rgba, at: Vec2, sun: Vec2, shot: Shot) {
  size = vec2(3.1, 1.2)
  slashes = oval(vec2((fract((at.x + at.y * 0.7) / 1.5 + 0.5) - 0.5) * 1.5, at.y), vec2(0.3, 0.8))
  coat(edit color, cream * 0.55, smoothstep(0.3, -0.3, box(at + sun * 0.5, size, 1.2)))
  coat(edit color, crust * (0.9 + (at / size).dot(sun) * 0.4), shot.cover(box(at, size, 1.2)))
  coat(edit color, cream, shot.cover(max(slashes, (at.x + at.y * 0.7).abs() - 2.2)))
}
