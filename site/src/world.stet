// Everything that changes, and the order in which it does.
import shading { Vec2 }
import ./hand { Hand, Tool }
import ./camera { Camera }
import ./coast
import ./dough { Dough }
import ./day { Day, Milliseconds }

// The van set off this many seconds before the page opened, so there's dough to play with at once.
const head_start = 26

// A pointer's place runs from (0, 0) to (1, 1) across the window.
pub type Input =
  | press(Tool, Vec2)
  | move(Vec2)
  | lift
  | look(at: Vec2, by: Vec2, scale: F32)
  | follow

pub type World {
  pub readonly today: Day,
  pub readonly loaf: Dough,
  pub readonly time: F64 = 0,
  pub camera: Camera,
  pub readonly hand: Hand? = none,
}

// `aspect` is the window's width over its height.
pub fn World.new(aspect: F32) -> World {
  var world = World { today: Day(), loaf: Dough(1), camera: Camera(aspect) }
  for _ in 0..head_start { world.step(1000) }
  world
}

pub fn World.hear(edit self, input: Input) {
  match input {
    :press(tool, at) => @hand = Hand(tool, @camera.place_under(at))
    :move(at) => if edit @hand is some(held) { held.move_to(@camera.place_under(at)) }
    :lift => if edit @hand is some(held) { held.lift() }
    :look(at, by, scale) => @camera.look(at, by, scale)
    :follow => @camera.follow()
  }
}

pub fn World.step(edit self, time: Milliseconds) {
  // Once the van has arrived, the loaf keeps the shape that it was given, with every cut and seed.
  claim if old @today.phase != :crossing and @today.phase != :crossing {
    identical(@loaf, old @loaf)
  }

  seconds = F32(time) / 1000
  @time += seconds
  is_soft = @today.phase == :crossing
  @today.pass(time)
  if is_soft { @work_dough(seconds) }
  @camera.step(@today, seconds, is_held: @hand is not none)
}

fn World.work_dough(edit self, seconds: F32) {
  deed = if edit @hand is some(held) { held.step(seconds) } else { :nothing }
  @loaf.step(coast.paces(@today.spilled()), seconds, deed: deed)
}

// Call this between frames, since a slash has to wait for the GPU.
pub fn World.finish_gesture(edit self) {
  if @hand is some(held) and not held.is_done() { return }
  done = @hand.take() else return
  if done.tool == :slash and @today.phase == :crossing { await @loaf.slash(done.path) }
}
