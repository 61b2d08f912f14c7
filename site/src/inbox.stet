// Turns what's done with pointers and keys into inputs, and holds them until the world hears them.
import shading { Vec2, vec2 }
import extra/gestures { Motion, Pointers }
import ./hand { Tool }
import ./world { Input }

pub type Inbox {
  inputs: List<Input> = [],
  pointers: Pointers = Pointers.new(),
  is_looking: Bool = false,
}

pub fn Inbox.new() -> Inbox { Inbox {} }

pub fn Inbox.take_inputs(edit self, now: F64) -> List<Input> { replace(edit @inputs, []) }

pub fn Inbox.send(edit self, input: Input) { @inputs.push(input) }

// A second finger or another button moves the camera, and so does any drag with no tool.
pub fn Inbox.press(edit self, event: PointerEvent, tool: Tool?) {
  @pointers.press(event)
  @is_looking = tool is none or @pointers.count() > 1 or event.button != 0
  @send(if tool is some(held) and not @is_looking { :press(held, place_of(event)) } else { :lift })
}

pub fn Inbox.move(edit self, event: PointerEvent) {
  if @pointers.move(event) is some(motion) and @is_looking {
    @look(motion, event.width, event.height)
  }

  if @pointers.count() == 1 { @send(:move(place_of(event))) }
}

pub fn Inbox.lift(edit self, event: PointerEvent) {
  @pointers.lift(event)
  @send(:lift)
}

pub fn Inbox.turn_wheel(edit self, event: PointerEvent) {
  is_upright = event.dy.abs() > event.dx.abs()
  @look(gestures.wheel(event, always_zooms: is_upright), event.width, event.height)
}

// No button has a use for the arrow keys, so they move the camera whatever has the focus.
pub fn Inbox.press_key(edit self, event: KeyEvent) {
  key = KeyEvent { ..event, target_is_self: true }
  if gestures.key(key, 1000, 1000) is some(motion) { @look(motion, 1000, 1000) }
}

fn Inbox.look(edit self, motion: Motion, width: F64, height: F64) {
  (at, by) = (share(motion.x, motion.y, width, height), share(motion.dx, motion.dy, width, height))
  @send(:look(at, by, F32(motion.scale)))
}

fn place_of(event: PointerEvent) -> Vec2 { share(event.x, event.y, event.width, event.height) }

fn share(x: F64, y: F64, width: F64, height: F64) -> Vec2 {
  vec2(F32(x / max(width, 1)), F32(y / max(height, 1)))
}
