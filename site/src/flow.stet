// How the dough moves in one step. Whatever acts on it adds a Stir, and their sum is one smooth
// flow. The dough and all that's on it ride that same flow, which is what keeps them together.
import shading { Vec2, direction, mix, smoothstep }
import ./coast

// The flow dies away toward these bounds, so nothing can be carried beyond them.
pub const west_bound: F32 = -60
pub const side_bound: F32 = 90

// A rock overhangs its foot by this much, so dough that comes up to the foot leaves no gap.
pub const overhang: F32 = 2.5

// At its middle, a stir moves the dough by `push`, widens it by the fraction `swell` and turns it
// by `spin` radians. All three fade to nothing at `radius`.
pub data Stir { at: Vec2, radius: F32, push: Vec2 = Vec2.zero(), swell: F32 = 0, spin: F32 = 0 }

fn Stir.shift(self, at: Vec2) -> Vec2 {
  offset = at - @at
  nearness = 1 - offset.length_squared() / (@radius * @radius)
  if nearness <= 0 { return Vec2.zero() }

  // Dough in front of a push squeezes out to the sides, and closes in again behind.
  squeeze = offset.perpendicular() * (@push.cross(offset) * 3 * (nearness / @radius).powi(2))
  strength = nearness.powi(3)
  turn = offset - offset.rotate(direction(-@spin * strength))
  (@push + offset * @swell) * strength + squeeze + turn
}

// `door` is how far east the van's back door is. Nothing moves there, or to the west of `calm`.
pub type Flow { stirs: List<Stir>, door: F32, calm: F32 }

pub fn Flow.new(take stirs: List<Stir>, door: F32) -> Flow {
  calm = stirs.map(stir => stir.at.x - stir.radius).min() else door
  Flow { stirs, door, calm }
}

// How far the dough that ends this step at a place has come.
pub fn Flow.shift(self, at: Vec2) -> Vec2 {
  var shift = Vec2.zero()
  if not (@calm < at.x < @door) { return shift }
  for stir in @stirs { shift += stir.shift(at) }
  if shift == Vec2.zero() { return shift }

  freedom = smoothstep(@door, @door - 16, at.x) * smoothstep(west_bound, west_bound + 24, at.x)
    * smoothstep(side_bound, side_bound - 24, at.y.abs())
  around_rocks(at, shift) * freedom
}

// Near a rock, dough can only slide along it.
fn around_rocks(at: Vec2, shift: Vec2) -> Vec2 {
  var allowed = shift
  for rock in coast.rocks {
    (from, to) = (at - shift - rock.at, at - rock.at)
    clearance = to.length() - rock.radius + overhang
    if clearance < 8 {
      distance = mix(from.length(), to.length(), min(1 - clearance / 8, 1).powi(2))
      allowed = to - from.normalize_or_zero() * distance
    }
  }

  allowed
}

// Where this step takes a place. `shift` is known by where things end up, so this solves for that.
pub fn Flow.carry(self, from: Vec2) -> Vec2 {
  var to = from
  for _ in 0..8 {
    guess = to
    to = from + @shift(guess)
    if (to - guess).length_squared() < 0.000001 { break }
  }

  to
}
