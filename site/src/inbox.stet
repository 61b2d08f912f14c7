// Turns what's done with pointers and keys into inputs, and holds them until the world hears them.
import shading { Vec2, vec2 }
import extra/gestures { Motion, Pointers }
import ./hand { Tool }
import ./world { Input }

// The two fingers of a pinch land within this many milliseconds of each other.
const pinch_gap = 150.0

// The second press of a double click begins within this many milliseconds of the first's end.
const double_click_gap = 500.0

// The space bar uses a tool in the middle of the window, and the arrow keys move the map under it.
const sight = vec2(0.5, 0.5)

// A finger that has just landed may be the first of a pinch, so what it does is `in_doubt` until
// the time `sure_at`, or until it's lifted. Tools were last held off at `held_off_at`.
pub type Inbox {
  inputs: List<Input> = [],
  in_doubt: List<Input> = [],
  sure_at: F64 = 0,
  held_off_at: F64? = none,
  pointers: Pointers = Pointers.new(),
  is_looking: Bool = false,
  is_space_down: Bool = false,
}

pub fn Inbox.new() -> Inbox { Inbox {} }

pub fn Inbox.take_inputs(edit self, now: F64) -> List<Input> {
  if now >= @sure_at { @end_doubt() }
  replace(edit @inputs, [])
}

// All that's still unheard, and then a lift. The pointers and keys that are down are forgotten.
pub fn Inbox.let_go(edit self) -> List<Input> {
  last = replace(edit self, Inbox { held_off_at: @held_off_at })
  last.inputs + last.in_doubt + [Input.lift]
}

fn Inbox.end_doubt(edit self) { @inputs.append(replace(edit @in_doubt, [])) }

pub fn Inbox.send(edit self, input: Input) { @inputs.push(input) }

// This click or tap may take away what it landed on, and leave the dough under a second one.
pub fn Inbox.hold_off_tools(edit self, release: PointerEvent) { @held_off_at = release.time_stamp }

// A second finger or another button moves the camera, and so does any drag with no tool.
pub fn Inbox.press(edit self, event: PointerEvent, tool: Tool?) {
  @lift_space()
  @pointers.press(event)
  @is_looking = tool is none or @pointers.count() > 1 or event.button != 0
  @in_doubt.clear()
  is_too_soon = @held_off_at is some(click) and event.time_stamp <= click + double_click_gap
  if tool is some(held) and not @is_looking and not is_too_soon {
    @in_doubt.push(:press(held, place_of(event)))
    if event.touch { @sure_at = event.time_stamp + pinch_gap } else { @end_doubt() }
  } else {
    @send(:lift)
  }
}

pub fn Inbox.move(edit self, event: PointerEvent) {
  if @pointers.move(event) is some(motion) and @is_looking {
    @look(motion, event.width, event.height)
  }

  if @pointers.count() == 1 {
    edit queue = if @in_doubt.is_empty() { @inputs } else { @in_doubt }
    queue.push(:move(place_of(event)))
  }
}

pub fn Inbox.lift(edit self, event: PointerEvent) {
  @pointers.lift(event)
  @end_doubt()
  @send(:lift)
}

pub fn Inbox.turn_wheel(edit self, event: PointerEvent) {
  is_upright = event.dy.abs() > event.dx.abs()
  @look(gestures.wheel(event, always_zooms: is_upright), event.width, event.height)
}

pub fn Inbox.press_space(edit self, tool: Tool?) {
  held = tool else return
  @is_space_down = true
  @send(:press(held, sight))
}

pub fn Inbox.lift_space(edit self) {
  if replace(edit @is_space_down, false) { @send(:lift) }
}

// No button has a use for the arrow keys, so they move the camera whatever has the focus.
pub fn Inbox.press_key(edit self, event: KeyEvent) {
  key = KeyEvent { ..event, target_is_self: true }
  motion = gestures.key(key, 1000, 1000) else return
  @look(motion, 1000, 1000)
  if @is_space_down { @send(:move(sight)) }
}

fn Inbox.look(edit self, motion: Motion, width: F64, height: F64) {
  (at, by) = (share(motion.x, motion.y, width, height), share(motion.dx, motion.dy, width, height))
  @send(:look(at, by, F32(motion.scale)))
}

fn place_of(event: PointerEvent) -> Vec2 { share(event.x, event.y, event.width, event.height) }

fn share(x: F64, y: F64, width: F64, height: F64) -> Vec2 {
  vec2(F32(x / max(width, 1)), F32(y / max(height, 1)))
}
