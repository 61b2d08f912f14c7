// Everything that changes, and the order in which it does.
import ./camera { Camera }
import ./coast
import ./dough { Dough }
import ./day { Day, Milliseconds }

// The van set off this many seconds before the page opened, so there's dough to play with at once.
const head_start = 26

pub type World {
  pub readonly today: Day,
  pub readonly loaf: Dough,
  pub readonly time: F64 = 0,
  pub camera: Camera,
}

// `aspect` is the window's width over its height.
pub fn World.new(aspect: F32) -> World {
  var world = World { today: Day(), loaf: Dough(1), camera: Camera(Day(), aspect) }
  for _ in 0..head_start { world.step(1000) }
  world
}

pub fn World.step(edit self, time: Milliseconds) {
  seconds = F32(time) / 1000
  @time += seconds
  is_soft = @today.phase == :crossing
  @today.pass(time)
  if is_soft { @loaf.step(coast.paces(@today.spilled()), seconds) }
  @camera.step(@today, seconds)
}
