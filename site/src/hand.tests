import shading { direction, vec2 }

fn spin_after_circling(turn: F32) -> F32? {
  middle = vec2(340, 0)
  var held = Hand(:twist, middle)
  for k in 0..10 { held.move_to(middle + direction(F32(k) * turn) * 10) }
  :touch(touch) = held.step(0.02) else return none
  touch.spin.sign()
}

test "a twist goes clockwise, unless the pointer circles the other way" {
  expect spin_after_circling(0) == 1 and spin_after_circling(0.2) == 1
  expect spin_after_circling(-0.2) == -1
}

test "a flick that's over between two frames still pulls the dough all the way" {
  var held = Hand(:knead, Vec2.zero()), pulled = Vec2.zero()
  held.move_to(vec2(40, 0))
  held.lift()
  held.move_to(vec2(0, 90))
  while not held.is_done() {
    if held.step(0.02) is :touch(touch) { pulled += touch.push }
  }

  expect (pulled - vec2(40, 0)).length() < 1
}

test "a slash is done as soon as it's lifted, so the next can't take its place" {
  var held = Hand(:slash, Vec2.zero())
  held.move_to(vec2(10, 0))
  expect not held.is_done()
  held.lift()
  expect held.is_done()
}
