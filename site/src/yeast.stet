// What makes the dough rise: pockets of yeast that ride in it, each swelling what's around it.
import math { pi }
import shading { Vec2, noise, saturate, sin, vec2 }
import ./flow { Stir }
import ./ribbon { Ribbon }

pub const spacing: F32 = 10
const rising_seconds: F32 = 46
const risen_girth: F32 = 25

// About half the width of dough that's been left to rise for this many seconds.
fn girth(age: F32) -> F32 {
  t = saturate(age / rising_seconds)
  risen_girth - (risen_girth - ribbon.half_width) * (1 - t).powi(3) * (1 + 3 * t)
}

// `reach` is in girths.
pub data Pocket { at: Vec2, reach: F32, vigor: F32, age: F32 }

// One pocket widens the whole ribbon, and another blows a bulge in one side or the other.
pub fn pockets_at(fallen: Ribbon, x: F32, age: F32) -> [Pocket; 2] {
  middle = fallen.middle(x)
  luck = noise(vec2(x, fallen.whim))
  side = sin(x / spacing * pi).sign()
  [
    Pocket { at: middle, reach: 2.6, vigor: 5.5 + noise(vec2(x / 45, fallen.whim)) * 1.6, age },
    Pocket { at: middle + vec2(0, side * 1.7), reach: 0.9, vigor: 1 + luck * 5.5, age },
  ]
}

pub fn Pocket.is_spent(self) -> Bool { @age >= rising_seconds }

pub fn Pocket.rise(edit self, seconds: F32) -> Stir {
  (before, after) = (girth(@age), girth(@age + seconds))
  @age += seconds

  // Wider pockets overlap more of their neighbors, so each one has less to do.
  size = after + 2.5
  Stir { at: @at, radius: size * @reach, swell: (1 - before / after) * @vigor / size }
}
