// Which part of the map the window shows.
import shading { Camera2d, Vec2, cos, exp, vec2 }
import ./coast { causeway_length }
import ./day { Day, Phase }
import ./feast { Feast }
import ./van { Van }

// `width` is how many paces fit across the window.
data Framing { center: Vec2, width: F32 }
Framing is vector

const whole_loaf = Framing { center: vec2(360, 4), width: 880 }

const closest_width: F32 = 50

// The baked loaf is shown whole for this many seconds, and then the camera tours it.
const pause_before_tour: F32 = 5

// `aspect` is the window's width over its height. `eagerness` runs from 0, when the camera is
// still, to 1. The day has been in this `phase` for `phase_seconds`. A camera that `is_free`
// stays where the person put it, until the next phase. If that's the end of the baking, it
// `is_watching` the loaf, and stays until the morning.
pub type Camera {
  pub aspect: F32,
  pub readonly is_free: Bool = false,
  is_watching: Bool = false,
  framing: Framing = whole_loaf,
  eagerness: F32 = 1,
  pub readonly phase: Phase = :crossing,
  phase_seconds: F32 = 0,
}

pub fn Camera.new(aspect: F32) -> Camera { Camera { aspect } }

// A camera for a window that hasn't been measured yet. Whoever draws with it sets its `aspect`.
pub fn Camera.unfitted() -> Camera { Camera(1) }

pub fn Camera.view(self) -> Camera2d {
  size = vec2(@framing.width, @framing.width / @aspect)
  Camera2d { top_left: @framing.center - size / 2, size }
}

// `in_window` runs from (0, 0) at the top left to (1, 1).
pub fn Camera.place_under(self, in_window: Vec2) -> Vec2 {
  @view().top_left + @view().size * in_window
}

// `edge` is a place in the window, and `heading` is the direction from there to something outside.
pub data Bearing { edge: Vec2, heading: Vec2 }

// This is none if any of a round thing may be in the window.
pub fn Camera.bearing_of(self, at: Vec2, radius: F32) -> Bearing? {
  (offset, size) = (at - @framing.center, @view().size)
  if (offset.abs() - size / 2).max(Vec2.zero()).length() <= radius { return none }

  share = offset / size
  Bearing {
    edge: share / (2 * max(share.x.abs(), share.y.abs())) + 0.5,
    heading: offset.normalize_or_zero(),
  }
}

// Drags the map `by` a share of the window, to `at`, and enlarges it about that point.
pub fn Camera.look(edit self, at: Vec2, by: Vec2, scale: F32) {
  held = @place_under(at - by)
  @framing.width = (@framing.width / max(scale, 0.001)).clamp(closest_width, whole_loaf.width)
  center = @framing.center + held - @place_under(at)
  @framing.center = center.max(vec2(-40, -80)).min(vec2(causeway_length + 120, 80))
  (@is_free, @eagerness) = (true, 0.3)
}

pub fn Camera.follow(edit self) { (@is_free, @is_watching) = (false, false) }

// A day that's put back in another phase hasn't moved on, so that doesn't take the camera back.
pub fn Camera.in_phase(self, phase: Phase) -> Camera { Camera { ..self, phase } }

// The camera waits while the dough is held, or it would drag the hand along.
pub fn Camera.step(edit self, today: Day, seconds: F32, is_held: Bool = false) {
  // A camera that's been put somewhere stays there for the rest of the phase.
  claim if old @is_free and old @phase == today.phase {
    @is_free and identical(@framing, old @framing)
  }

  // The end of the baking never takes the camera from where it was put.
  claim if old @is_free and old @phase == :baking and today.phase != :crossing {
    @is_free and identical(@framing, old @framing)
  }

  was_wide = @is_wide()
  if today.phase != @phase {
    @is_watching = today.phase != :crossing and (@is_watching or (@is_free and @phase == :baking))
    (@phase, @phase_seconds, @is_free, @eagerness) = (today.phase, 0, @is_watching, 0)
  }

  @phase_seconds += seconds
  if @is_wide() != was_wide { @eagerness = 0 }
  if @is_free { return }

  @eagerness = if is_held {
    @eagerness * exp(-seconds * 12)
  } else {
    min(@eagerness + seconds / 3, 1)
  }

  @framing += (@goal(today) - @framing) * (1 - exp(-seconds * 2 * @eagerness))
}

fn Camera.is_wide(self) -> Bool {
  match @phase {
    :baking => @phase_seconds > 3
    :admiring => @phase_seconds < pause_before_tour
    else => false
  }
}

fn Camera.goal(self, today: Day) -> Framing {
  if @is_wide() { return whole_loaf }

  width = max(120 * @aspect, 105)
  if @phase == :feasting {
    return Framing {
      center: vec2((Feast.of(today).front - 35).clamp(80, 620), 4),
      width: width * 1.35,
    }
  }

  x = match @phase {
    :admiring => causeway_length * (0.5 - cos((@phase_seconds - pause_before_tour) / 20) * 0.43)
    :homeward => Van.of(today).at.x - width * 0.15
    else => Van.of(today).at.x - width * 0.3
  }

  Framing { center: vec2(x, 4), width }
}
