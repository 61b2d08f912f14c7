// Turns the movements of a pressed pointer into things that are done to the dough.
import shading { Vec2, exp }
import ./blade
import ./coast
import ./dent { Touch }
import ./seeds { Kind }

pub type Tool = knead | twist | seeds(Kind) | slash

// What a hand does in one step.
pub type Deed = nothing | touch(Touch) | shake(kind: Kind, from: Vec2, to: Vec2)

// The flow would cross itself if one step pulled or twisted any further than this.
const longest_pull: F32 = 3.5
const widest_turn: F32 = 0.15

const shortest_touch: F32 = 0.15

const twist_speed: F32 = 1.7
const twist_radius: F32 = 34

// A hand lasts from a press until its release. The `finger` lags behind the `pointer`, since dough
// is heavy. `circling` is positive if the pointer has been going clockwise round the finger. A
// blade leaves a `path`, which is cut when the hand is done.
pub type Hand {
  pub readonly tool: Tool,
  is_lifted: Bool = false,
  age: F32 = 0,
  pub readonly path: List<Vec2>,
  pointer: Vec2,
  finger: Vec2,
  circling: F32 = 0,
}

pub fn Hand.new(tool: Tool, at: Vec2) -> Hand { Hand { tool, path: [at], pointer: at, finger: at } }

pub fn Hand.move_to(edit self, at: Vec2) {
  if @is_lifted { return }
  @circling = (@circling + (@pointer - @finger).cross(at - @finger)).clamp(-60, 30)
  @pointer = at
  while @tool == :slash and (at - @finger).length() > blade.spacing {
    @finger += (at - @finger).normalize_or_zero() * blade.spacing
    @path.push(@finger)
  }
}

pub fn Hand.lift(edit self) { @is_lifted = true }

// A lifted hand finishes its pull, and even the briefest tap lasts long enough to be felt.
pub fn Hand.is_done(self) -> Bool {
  @is_lifted and match @tool {
    :knead => @age > shortest_touch and (@pointer - @finger).length() < 1
    :twist | :seeds(_) => @age > shortest_touch
    :slash => true
  }
}

pub fn Hand.step(edit self, seconds: F32) -> Deed {
  @age += seconds
  match @tool {
    :knead => :touch(@pull(seconds))
    :twist => :touch(@twist(seconds))
    :seeds(kind) => :shake(kind, replace(edit @finger, @pointer), @pointer)
    :slash => :nothing
  }
}

fn Hand.pull(edit self, seconds: F32) -> Touch {
  wanted = (@pointer - @finger) * (1 - exp(-seconds * 9))
  push = wanted * (longest_pull / max(wanted.length(), longest_pull))
  @finger += push
  Touch { at: @finger, push }
}

// A twist that begins beside a rock winds the dough around that rock.
fn Hand.twist(self, seconds: F32) -> Touch {
  spin = min(twist_speed * seconds, widest_turn) * (if @circling < -15 { -1 } else { 1 })
  match coast.rocks.first_where(rock => (rock.at - @finger).length() < rock.radius + 5) {
    some(rock) => Touch { at: rock.at, spin, reach: twist_radius + rock.radius * 2 }
    none => Touch { at: @finger, spin, reach: twist_radius }
  }
}
