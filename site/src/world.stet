// Everything that changes, and the order in which it does.
import ./camera { Camera }
import ./day { Day, Milliseconds }

pub type World { pub readonly today: Day, pub readonly time: F64 = 0, pub camera: Camera }

// `aspect` is the window's width over its height.
pub fn World.new(aspect: F32) -> World { World { today: Day(), camera: Camera(Day(), aspect) } }

pub fn World.step(edit self, time: Milliseconds) {
  seconds = F32(time) / 1000
  @time += seconds
  @today.pass(time)
  @camera.step(@today, seconds)
}
