// What the person has chosen, and what they've done that the world hasn't heard of yet.
import shading { Vec2, vec2 }
import ./hand { Tool }
import ./world { Input }

pub var tool = Tool.knead
var inputs: List<Input> = []

pub fn take_inputs() -> List<Input> { replace(edit @inputs, []) }

pub fn choose(chosen: Tool) { @tool = chosen }

pub fn press(event: PointerEvent) { @inputs.push(:press(@tool, place_of(event))) }

pub fn move(event: PointerEvent) { @inputs.push(:move(place_of(event))) }

pub fn lift() { @inputs.push(:lift) }

fn place_of(event: PointerEvent) -> Vec2 {
  vec2(F32(event.x / max(event.width, 1)), F32(event.y / max(event.height, 1)))
}
