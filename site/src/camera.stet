// Which part of the map the window shows.
import shading { Camera2d, Vec2, exp, mix, vec2 }
import ./day { Day }
import ./van { Van }

// `width` is how many paces fit across the window.
data Framing { center: Vec2, width: F32 }

// `aspect` is the window's width over its height. `eagerness` runs from 0, when the camera is
// still, to 1.
pub type Camera { framing: Framing, eagerness: F32 = 1, pub aspect: F32 }

pub fn Camera.new(today: Day, aspect: F32) -> Camera {
  Camera { framing: best_framing(today, aspect), aspect }
}

pub fn Camera.view(self) -> Camera2d {
  size = vec2(@framing.width, @framing.width / @aspect)
  Camera2d { top_left: @framing.center - size / 2, size }
}

// `in_window` runs from (0, 0) at the top left to (1, 1).
pub fn Camera.place_under(self, in_window: Vec2) -> Vec2 {
  @view().top_left + @view().size * in_window
}

// The camera waits while the dough is held, or it would drag the hand along.
pub fn Camera.step(edit self, today: Day, seconds: F32, is_held: Bool = false) {
  @eagerness = if is_held {
    @eagerness * exp(-seconds * 12)
  } else {
    min(@eagerness + seconds / 3, 1)
  }

  (goal, ease) = (best_framing(today, @aspect), 1 - exp(-seconds * 2 * @eagerness))
  @framing.center = @framing.center.mix(goal.center, ease)
  @framing.width = mix(@framing.width, goal.width, ease)
}

fn best_framing(today: Day, aspect: F32) -> Framing {
  width = max(120 * aspect, 105)
  Framing { center: vec2(Van.of(today).at.x - width * 0.3, 4), width }
}
