import ./camera { Camera }

fn finger(id: Int, x: F64, time_stamp: F64) -> PointerEvent {
  PointerEvent { id, x, y: 100, width: 400, height: 200, touch: true, time_stamp }
}

fn presses(heard: [Input]) -> Int { heard.count(input => input is :press(_, _)) }

test "a pinch only looks, though its first finger is early and slides" (
  tool: Tool,
  head_start: u8,
  slide: i8,
) {
  var inbox = Inbox()
  (gap, x) = (F64(head_start) / 2, 130 + F64(slide))
  inbox.press(finger(1, 130, 1000), tool)
  inbox.move(finger(1, x, 1000 + gap))
  var heard = inbox.take_inputs(1000 + gap)
  inbox.press(finger(2, 300, 1000 + gap), tool)
  inbox.move(finger(2, 380, 1200))
  heard.append(inbox.take_inputs(1500))
  inbox.lift(finger(2, 380, 1500))
  inbox.move(finger(1, 50, 1600))
  inbox.lift(finger(1, 50, 1600))
  heard.append(inbox.take_inputs(2000))
  expect presses(heard) == 0 and heard.any(input => input is :look(_, _, _))
}

test "one finger's tap or drag is heard whole, in order and soon" (tool: Tool, held_for: u8) {
  var inbox = Inbox()
  now = 1000 + F64(held_for)
  inbox.press(finger(1, 100, 1000), tool)
  inbox.move(finger(1, 200, now))
  var heard = inbox.take_inputs(now)
  expect held_for < 150 or heard.size == 2
  inbox.lift(finger(1, 200, now))
  heard.append(inbox.take_inputs(now))
  expect heard == [:press(tool, vec2(0.25, 0.5)), :move(vec2(0.5, 0.5)), :lift]
}

test "a mouse is heard at once, even as the page opens" {
  var inbox = Inbox()
  now = each(0.0, 1000)
  inbox.press(PointerEvent { ..finger(1, 100, now), touch: false }, :knead)
  expect presses(inbox.take_inputs(now)) == 1
}

test "a drag with the right button only moves the camera, and the left then uses the tool" (
  tool: Tool,
) {
  var inbox = Inbox()
  right = PointerEvent { ..finger(1, 100, 1000), touch: false, button: 2 }
  inbox.press(right, tool)
  inbox.move(PointerEvent { ..right, x: 200 })
  inbox.lift(PointerEvent { ..right, x: 200 })
  heard = inbox.take_inputs(1000)
  expect presses(heard) == 0 and heard.has(:look(vec2(0.5, 0.5), vec2(0.25, 0), 1))
  inbox.press(PointerEvent { ..right, x: 200, button: 0 }, tool)
  expect inbox.take_inputs(1000) == [:press(tool, vec2(0.5, 0.5))]
}

test "the keys can do with any tool what a mouse can" (tool: Tool, arrows: List<u8>) {
  var inbox = Inbox(), camera = Camera(1.6), stroke = List<Vec2>(), is_lifted = false
  camera.look(vec2(0.5, 0.5), Vec2.zero(), 11)
  var wanted: List<Vec2> = [camera.place_under(vec2(0.5, 0.5))]
  inbox.press_space(tool)
  for arrow in arrows[..min(arrows.size, 10)] {
    inbox.press_key(KeyEvent {
      key: ["ArrowLeft", "ArrowRight", "ArrowUp", "ArrowDown"][arrow % 4],
    })

    wanted.push(
      wanted[wanted.size - 1] + [vec2(-8, 0), vec2(8, 0), vec2(0, -5), vec2(0, 5)][arrow % 4]
    )
  }

  // Once it's let go, the arrows only look.
  inbox.lift_space()
  inbox.press_key(KeyEvent { key: "ArrowLeft" })
  for input in inbox.take_inputs(0) {
    match input {
      :press(held, at) if held == tool and stroke.is_empty() => stroke.push(camera.place_under(at))
      :move(at) => stroke.push(camera.place_under(at))
      :look(at, by, scale) => camera.look(at, by, scale)
      else => is_lifted = input is :lift
    }
  }

  expect stroke.size == wanted.size and is_lifted
  for k, at in stroke { expect (at - wanted[k]).length() < 0.01 }
}

test "letting go gives up a finger that's still in doubt, and forgets that it's down" {
  var inbox = Inbox()
  inbox.press(finger(1, 100, 1000), :slash)
  inbox.move(finger(1, 200, 1010))
  expect inbox.let_go() == [:press(:slash, vec2(0.25, 0.5)), :move(vec2(0.5, 0.5)), :lift]
  inbox.move(finger(1, 300, 1020))
  expect inbox.take_inputs(2000).is_empty()
}

test "a press uses no tool if it begins within half a second of a click that's held off" (
  tool: Tool,
  touch: Bool,
) {
  var inbox = Inbox()
  gap = each(0.0, 100, 500, 501, 1000)
  inbox.hold_off_tools(finger(1, 100, 1000))
  _ = inbox.let_go()
  inbox.press(PointerEvent { ..finger(1, 100, 1000 + gap), touch }, tool)
  inbox.move(finger(1, 200, 3000))
  heard = inbox.take_inputs(3000)
  expect presses(heard) == (if gap > 500 { 1 } else { 0 })
  expect not heard.any(input => input is :look(_, _, _))
}
