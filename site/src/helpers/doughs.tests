// Makes dough, and does things to it, with no page or world around it.
import shading { Vec2 }
import ../blade
import ../coast
import ../cut { Cut }
import ../day { Tick }
import ../dough { Dough }
import ../hand { Hand, Tool }

// These tests run the GPU's loops on the CPU, so they use a short causeway.
const length: F32 = 130

const paces_a_second = coast.paces(day.van_speed * 1000)

pub fn risen_for(seconds: Int) -> Dough {
  var dough = Dough(1, length: length)
  wait_on(edit dough, seconds)
  dough
}

pub fn wait_on(edit dough: Dough, seconds: Int) {
  for _ in 0..seconds { dough.step(min(dough.door + paces_a_second, length), 1000) }
}

// A hand that has been pressed at the first place and dragged through the rest.
pub fn stroke(tool: Tool, places: [Vec2]) -> Hand {
  var held = Hand(tool, places[0])
  for place in places[1..] { held.move_to(place) }
  held
}

// Makes a stroke while the van waits, holds it for some tenths of a second, and lets go.
pub fn work(edit dough: Dough, tool: Tool, places: [Vec2], tenths: Int = 0) {
  var held = stroke(tool, places)
  for _ in 0..tenths { dough.step(dough.door, 100, deed: held.step(0.1)) }
  if tool == :slash { await dough.slash(held.path) }
}

// The frames of a screen that shows 144 or 60 a second.
pub fn each_real_tick() -> Tick { each(7, 17) }

// Plays this many milliseconds as the page would, with the van driving on.
pub fn play(edit dough: Dough, tick: Tick, time: Int, take held: Hand? = none) {
  seconds = F32(tick) / 1000
  for _ in 0..time / tick {
    deed = if edit held is some(busy) { busy.step(seconds) } else { :nothing }
    dough.step(min(dough.door + paces_a_second * seconds, length), tick, deed: deed)
  }
}

// The cuts that a path would make if there were dough all along it.
pub fn in_deep_dough(path: [Vec2]) -> List<Cut> {
  blade.cuts_along(path, List.filled(path.size, F32(1)))
}
