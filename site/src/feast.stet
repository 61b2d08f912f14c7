// Which parts of the loaf have been eaten. Both the gulls and the picture go by this, so the bread
// vanishes from under the gulls' feet.
import shading { Vec2, mix, noise, saturate, smoothstep }
import ./coast { causeway_length }
import ./day { Day }
import ./flow { west_bound }
import ./paint { pebble_at }

// The feast begins and ends this many paces beyond where any bread could be.
const margin: F32 = 14

// The gulls work their way east, and have tasted nothing beyond `front`.
pub data Feast { front: F32 }

pub fn Feast.of(today: Day) -> Feast {
  Feast { front: mix(west_bound - margin, causeway_length + margin, F32(today.eaten) / day.mile) }
}

// How far the front still has to go before the bread at this place and depth is gone.
pub fn Feast.respite(self, at: Vec2, depth: F32) -> F32 {
  toughness = saturate(depth) * 35 + noise(at / 19) * 65 + noise(at / 6) * 16

  // The loaf's thin end is no trouble, so the last bite comes just as the feast ends.
  at.x + toughness * smoothstep(causeway_length + 20, causeway_length - 160, at.x) - @front
}

// Roughly how many paces a place is from the nearest bite. It's negative if it has been eaten.
pub fn Feast.from_bite(self, at: Vec2, depth: F32) -> F32 {
  if at.x > @front + 60 { return 20 }
  @respite(at, depth) / 3 + pebble_at(at / 2.6).offset.length() * 1.5
}
