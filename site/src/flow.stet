// How the dough moves in one step. Whatever acts on it adds a Stir, and their sum is one smooth
// flow. The dough and all that's on it ride that same flow, which is what keeps them together.
import shading { Vec2, direction, smoothstep }
import ./rocks

// The flow dies away toward these bounds, so nothing can be carried beyond them.
pub const west_bound: F32 = -60
pub const side_bound: F32 = 90

// At its middle, a stir moves the dough by `push`, widens it by the fraction `swell` and turns it
// by `spin` radians. All three fade to nothing at `radius`.
pub data Stir { at: Vec2, radius: F32, push: Vec2 = Vec2.zero(), swell: F32 = 0, spin: F32 = 0 }

fn Stir.shift(self, at: Vec2) -> Vec2 {
  offset = at - @at
  nearness = 1 - offset.length_squared() / (@radius * @radius)
  if nearness <= 0 { return Vec2.zero() }

  // Dough in front of a push squeezes out to the sides, and closes in again behind.
  squeeze = offset.perpendicular() * (@push.cross(offset) * 3 * (nearness / @radius).powi(2))
  strength = nearness.powi(3)
  turn = if @spin == 0 { Vec2.zero() } else { offset - offset.rotate(direction(-@spin * strength)) }
  (@push + offset * @swell) * strength + squeeze + turn
}

// The map is divided into strips from west to east, so that a place only visits the stirs near it.
const strip_width: F32 = 12
const strip_count = 60

fn strip_at(x: F32) -> Int {
  ((x - west_bound) / strip_width).to_int_clamped(0, strip_count - 1)
}

// The stirs that reach strip k are `stirs[starts[k]..starts[k + 1]]`. `door` is how far east the
// van's back door is, and nothing moves there.
pub type Flow { stirs: List<Stir>, starts: List<u16>, pub readonly door: F32 }

pub fn Flow.new(all: [Stir], door: F32) -> Flow {
  var strips = List.filled(strip_count, List<Stir>())
  for stir in all {
    for k in strip_at(stir.at.x - stir.radius)..=strip_at(stir.at.x + stir.radius) {
      strips[k].push(stir)
    }
  }

  var stirs = List<Stir>(), starts: List<u16> = [0]
  for strip in strips {
    stirs.extend(strip)
    starts.push(u16(stirs.size))
  }

  Flow { stirs, starts, door }
}

// How far the dough that ends this step at a place has come.
pub fn Flow.shift(self, at: Vec2) -> Vec2 {
  var shift = Vec2.zero()
  strip = strip_at(at.x)
  for k in @starts[strip]..@starts[strip + 1] { shift += @stirs[k].shift(at) }
  if shift == Vec2.zero() or at.x >= @door { return Vec2.zero() }

  freedom = smoothstep(@door, @door - 16, at.x) * smoothstep(west_bound, west_bound + 24, at.x)
    * smoothstep(side_bound, side_bound - 24, at.y.abs())
  rocks.deflect(at, shift) * freedom
}

// Where this step takes a place. `shift` is known by where things end up, so this solves for that.
pub fn Flow.carry(self, from: Vec2) -> Vec2 {
  var to = from
  for _ in 0..8 {
    guess = to
    to = from + @shift(guess)
    if (to - guess).length_squared() < 0.000025 { break }
  }

  to
}
