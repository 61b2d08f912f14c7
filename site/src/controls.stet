// What the person has chosen, and what they've done that the world hasn't heard of yet.
import shading { Vec2, vec2 }
import extra/gestures { Motion }
import ./hand { Tool }
import ./world { Input }

// With no tool, a drag moves the camera.
pub var tool: Tool? = Tool.knead

var inputs: List<Input> = []
var pointers = gestures.Pointers.new()
var is_looking = false

pub fn take_inputs() -> List<Input> { replace(edit @inputs, []) }

pub fn send(input: Input) { @inputs.push(input) }

pub fn choose(chosen: Tool?) { @tool = chosen }

// A second finger or another button moves the camera, and so does any drag once the dough is hard.
pub fn press(event: PointerEvent, is_soft: Bool) {
  @pointers.press(event)
  @is_looking = @tool is none or not is_soft or @pointers.count() > 1 or event.button != 0
  send(if @tool is some(tool) and not @is_looking { :press(tool, place_of(event)) } else { :lift })
}

pub fn move(event: PointerEvent) {
  if @pointers.move(event) is some(motion) and @is_looking {
    look(motion, event.width, event.height)
  }

  if @pointers.count() == 1 { send(:move(place_of(event))) }
}

pub fn lift(event: PointerEvent) {
  @pointers.lift(event)
  send(:lift)
}

pub fn turn_wheel(event: PointerEvent) {
  event.prevent_default()
  is_upright = event.dy.abs() > event.dx.abs()
  look(gestures.wheel(event, always_zooms: is_upright), event.width, event.height)
}

// No button has a use for the arrow keys, so they move the camera whatever has the focus.
pub fn press_key(event: KeyEvent) {
  key = KeyEvent { ..event, target_is_self: true }
  if gestures.key(key, 1000, 1000) is some(motion) { look(motion, 1000, 1000) }
}

fn look(motion: Motion, width: F64, height: F64) {
  (at, by) = (share(motion.x, motion.y, width, height), share(motion.dx, motion.dy, width, height))
  send(:look(at, by, F32(motion.scale)))
}

fn place_of(event: PointerEvent) -> Vec2 { share(event.x, event.y, event.width, event.height) }

fn share(x: F64, y: F64, width: F64, height: F64) -> Vec2 {
  vec2(F32(x / max(width, 1)), F32(y / max(height, 1)))
}
