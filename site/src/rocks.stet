// How the dough, and all that rides in it, is kept out of the rocks.
import shading { Vec2, mix, saturate }
import ./coast { Rock }

// A rock overhangs its foot by this much, so dough that comes up to the foot leaves no gap.
pub const overhang: F32 = 2.5

fn foot_of(rock: Rock) -> F32 { rock.radius - overhang }

const reach: F32 = 20

// No place is in reach of two rocks.
expect every k in 1..coast.rocks.size { coast.rocks[k].at.x - coast.rocks[k - 1].at.x > reach * 2 }

fn rock_near(at: Vec2) -> Rock? {
  coast.rocks.first_where(rock => (at.x - rock.at.x).abs() < reach)
}

// How far a place is from the foot of any rock. It's negative inside one.
pub fn clearance(at: Vec2) -> F32 {
  var least: F32 = 999
  for rock in coast.rocks { least = min(least, (at - rock.at).length() - foot_of(rock)) }
  least
}

// The nearest place that's at least `berth` paces from the foot of any rock.
pub fn kept_clear(at: Vec2, berth: F32 = 0) -> Vec2 {
  rock = rock_near(at) else return at
  (offset, least) = (at - rock.at, foot_of(rock) + berth)
  if offset.length() < least { rock.at + offset.normalize_or_zero() * least } else { at }
}

// Whether the straight way from one place to another does more than graze the foot of a rock.
pub fn is_between(from: Vec2, to: Vec2) -> Bool {
  rock = rock_near((from + to) / 2) else return false
  way = to - from
  nearest = from + way * saturate((rock.at - from).dot(way) / max(way.length_squared(), 0.0001))
  (nearest - rock.at).length() < foot_of(rock) - 0.25
}

// Bends the `shift` that brings dough to a place, since near a rock it can only slide along.
pub fn deflect(at: Vec2, shift: Vec2) -> Vec2 {
  rock = rock_near(at) else return shift
  to = at - rock.at

  // It slows down too, or one hard pull would take it right across.
  longest = to.length() / 2
  slowed = if shift.length() > longest { shift.normalize_or_zero() * longest } else { shift }
  nearness = 1 - (to.length() - foot_of(rock)) / 8
  if nearness <= 0 { return slowed }
  from = to - slowed
  to - from.normalize_or_zero() * mix(from.length(), to.length(), min(nearness, 1).powi(2))
}
