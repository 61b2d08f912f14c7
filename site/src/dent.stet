// The dough's memory of a finger. It gives way at once, and takes a few seconds to spring back.
import shading { Quad, Vec2, exp, mix, sin }
import ./flow { Stir }

const pull_radius: F32 = 32

// The dough takes back this much of a pull, in paces, or of a twist, in radians. The rest stays.
const most_stretch: F32 = 6
const most_winding: F32 = 0.4

// What a finger does in one step. `reach` is the radius of its twist.
pub data Touch { at: Vec2, push: Vec2 = Vec2.zero(), spin: F32 = 0, reach: F32 = pull_radius }

// `depth` runs from 0 to 1, and `age` is the number of seconds since the finger landed.
pub data Dent {
  at: Vec2,
  radius: F32 = 6.5,
  depth: F32 = 0,
  stretch: Vec2 = Vec2.zero(),
  winding: F32 = 0,
  age: F32 = 0,
}

// Deepens the dent that's under the finger, and lets the others recover.
pub fn step(edit dents: List<Dent>, touch: Touch?, seconds: F32) -> List<Stir> {
  var stirs = List<Stir>(), pressed: Int? = none
  dents.retain(dent => not dent.is_gone())
  if touch is some(finger) {
    found = dents.find_where(dent => (dent.at - finger.at + finger.push).length() < 4)
    if found is none { dents.push(Dent { at: finger.at }) }
    index = found else (dents.size - 1)
    stirs.extend(dents[index].press(finger, seconds))
    pressed = index
  }

  for index, edit dent in dents {
    if index != pressed { stirs.extend(dent.recover(seconds)) }
  }

  stirs
}

fn Dent.press(edit self, touch: Touch, seconds: F32) -> [Stir; 2] {
  @stretch += touch.push
  @stretch *= most_stretch / max(@stretch.length(), most_stretch)
  @winding = (@winding + touch.spin).clamp(-most_winding, most_winding)
  @at = touch.at - touch.push
  [
    @sink_to(mix(1, @depth, exp(-seconds * 9)), seconds),
    Stir { at: touch.at, radius: touch.reach, push: touch.push, spin: touch.spin },
  ]
}

fn Dent.recover(edit self, seconds: F32) -> [Stir; 2] {
  (share, quicker_share) = (1 - exp(-seconds / 2.6), 1 - exp(-seconds / 1.2))
  (push, spin) = (@stretch * -quicker_share, @winding * -quicker_share)
  @stretch += push
  @winding += spin
  [@sink_to(@depth * (1 - share), seconds), Stir { at: @at, radius: pull_radius, push, spin }]
}

// What's pressed down spreads out to the sides, with a wobble at first.
fn Dent.sink_to(edit self, depth: F32, seconds: F32) -> Stir {
  swell = (depth - @depth) * 0.3 + wobble(@age + seconds) - wobble(@age)
  (@depth, @age) = (depth, @age + seconds)
  Stir { at: @at, radius: 30, swell }
}

fn wobble(age: F32) -> F32 { sin(age * 13) * exp(-age * 3) * 0.07 }

fn Dent.is_gone(self) -> Bool { @depth < 0.01 and @age > 3 }

pub fn Dent.quad(self) -> Quad { Quad.square(@at, @radius * 3) }

// How far the dough is pressed down at a place. It's negative on the rim, which bulges up.
pub fn Dent.depth_at(self, at: Vec2) -> F32 {
  square = (at - @at).length_squared() / (@radius * @radius)
  @depth * (1 - square * 0.45) * exp(-square * 0.9) * max(1 - square / 9, 0)
}
