// Shapes and patterns that the shaders share. A shape is given as the distance to its outline,
// which is negative inside it.
import shading { Rgb, Rgba, Vec2, floor, fract, noise, rgb, saturate, smoothstep, vec2, vec3 }

// Every shadow falls away from this direction.
pub const sunward = vec2(0.6, -0.8)

// Turning by this much each time spreads samples evenly around a point.
pub const golden_angle: F32 = 2.4

// What every shader knows about the picture: the time in seconds, and a pixel's size in paces.
pub data Shot { time: F32, pixel: F32 }

// How much of a pixel a shape covers.
pub fn Shot.cover(self, distance: F32) -> F32 { saturate(0.5 - distance / @pixel) }

// Paints over a premultiplied color.
pub fn coat(edit under: Rgba, color: Rgb, cover: F32) { under = under.mix(color.opaque(), cover) }

// A shape's soft shadow, as a premultiplied color to paint the thing itself over.
pub fn shadow(distance: F32, blur: F32) -> Rgba {
  rgb(0, 0.012, 0.025).opaque() * (smoothstep(blur, -blur, distance) * 0.5)
}

pub fn box(at: Vec2, half_size: Vec2, rounding: F32) -> F32 {
  beyond = at.abs() - half_size + rounding
  beyond.max(Vec2.zero()).length() + min(max(beyond.x, beyond.y), 0) - rounding
}

pub fn oval(at: Vec2, radii: Vec2) -> F32 { ((at / radii).length() - 1) * min(radii.x, radii.y) }

// It has the length and width of an oval with these `radii`, but comes to a point ahead.
pub fn teardrop(at: Vec2, radii: Vec2) -> F32 {
  (bulb, taper) = (radii.y - radii.x, radii.x * 2 - radii.y)
  along = saturate((at.x - bulb) / taper)
  (at - vec2(bulb + along * taper, 0)).length() - radii.y * (1 - along * along)
}

// A place as it's seen by something that faces `heading`: x is ahead, and y is to its right.
pub fn seen_facing(at: Vec2, heading: Vec2) -> Vec2 { vec2(heading.dot(at), heading.cross(at)) }

// Two numbers from 0 to 1 that look random, for a pair of whole numbers.
pub fn random_pair(square: Vec2) -> Vec2 {
  a = (vec3(square.x, square.y, square.x) * vec3(0.1031, 0.103, 0.0973)).map(fract)
  b = a + a.dot(vec3(a.y, a.z, a.x) + 33.33)
  vec2((b.x + b.y) * b.z, (b.x + b.z) * b.y).map(fract)
}

// Noise from 0 to 1 with three sizes of detail, each turned so that no grid shows.
pub fn mottle(at: Vec2) -> F32 {
  turned = at.rotate(vec2(0.8, 0.6))
  noise(turned) * 0.55 + noise(at * 2.1 + 7) * 0.3 + noise(turned * 4.3 + 3) * 0.15
}

// The plane is divided into pebbles about one unit wide. `offset` is from the middle of the
// nearest, `rim` is about twice the distance to its edge, and `luck` is its own number from 0 to 1.
pub data Pebble { offset: Vec2, rim: F32, luck: F32 }

pub fn pebble_at(at: Vec2) -> Pebble {
  var nearest: F32 = 9, second: F32 = 9, luck: F32 = 0, offset = at
  for row in -1..=1 {
    for column in -1..=1 {
      square = at.map(floor) + vec2(F32(column), F32(row))
      jitter = random_pair(square)
      from_middle = at - square - jitter * 0.8 - 0.1
      distance = from_middle.length()
      second = min(second, max(distance, nearest))
      if distance < nearest {
        (nearest, offset, luck) = (distance, from_middle, fract((jitter.x + jitter.y) * 17))
      }
    }
  }

  Pebble { offset, rim: second - nearest, luck }
}
