// What the person has chosen, and what they've done that the world hasn't heard of yet.
import ./hand { Tool }
import ./inbox { Inbox }
import ./seeds { Kind }
import ./world { Input }

// With no tool, a drag moves the camera.
pub var tool: Tool? = Tool.knead

// The kind of seed that was last chosen, which is remembered while another tool is in use.
pub var kind = Kind.poppy

var unheard = Inbox()

// What was done to today just before the person left it.
var left_behind = List<Input>()

pub fn take_inputs(now: F64) -> List<Input> { @unheard.take_inputs(now) }

pub fn take_left_behind() -> List<Input> { replace(edit @left_behind, []) }

pub fn leave_today() { @left_behind.append(@unheard.let_go()) }

pub fn forget_unheard() { _ = @unheard.let_go() }

pub fn send(input: Input) { @unheard.send(input) }

pub fn choose(chosen: Tool?) {
  @tool = chosen
  if chosen is some(:seeds(chosen_kind)) { @kind = chosen_kind }
}

// No tool is any use once the dough is hard.
pub fn press(event: PointerEvent, is_soft: Bool) {
  @unheard.press(event, if is_soft { @tool } else { none })
}

pub fn hold_off_tools(release: PointerEvent) { @unheard.hold_off_tools(release) }

pub fn move(event: PointerEvent) { @unheard.move(event) }

pub fn lift(event: PointerEvent) { @unheard.lift(event) }

pub fn turn_wheel(event: PointerEvent) {
  event.prevent_default()
  @unheard.turn_wheel(event)
}

pub fn press_space(event: KeyEvent) {
  if not event.repeat { @unheard.press_space(@tool) }
}

pub fn lift_space() { @unheard.lift_space() }

pub fn press_key(event: KeyEvent) { @unheard.press_key(event) }
