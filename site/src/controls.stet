// What the person has done that the world hasn't heard of yet.
import ./inbox { Inbox }
import ./tools
import ./world { Input }

var unheard = Inbox()

// What was done to today just before the person left it.
var left_behind = List<Input>()

pub fn take_inputs(now: F64) -> List<Input> { @unheard.take_inputs(now) }

pub fn take_left_behind() -> List<Input> { replace(edit @left_behind, []) }

pub fn leave_today() { @left_behind.append(@unheard.let_go()) }

pub fn forget_unheard() { _ = @unheard.let_go() }

pub fn send(input: Input) { @unheard.send(input) }

pub fn press(event: PointerEvent, has_tools: Bool) {
  @unheard.press(event, if has_tools { tools.in_hand } else { none })
}

pub fn hold_off_tools(release: PointerEvent) { @unheard.hold_off_tools(release) }

pub fn move(event: PointerEvent) { @unheard.move(event) }

pub fn lift(event: PointerEvent) { @unheard.lift(event) }

pub fn turn_wheel(event: PointerEvent) {
  event.prevent_default()
  @unheard.turn_wheel(event)
}

pub fn press_space(event: KeyEvent) {
  if not event.repeat { @unheard.press_space(tools.in_hand) }
}

pub fn lift_space() { @unheard.lift_space() }

pub fn press_key(event: KeyEvent) { @unheard.press_key(event) }
