import shading { Vec2 }

// These tests run the GPU's loops on the CPU, so they use a short causeway.
const length: F32 = 130

fn wait_on(edit dough: Dough, seconds: Int) {
  for _ in 0..seconds { dough.step(min(dough.door + paces_a_second, length), 1) }
}

fn risen_for(seconds: Int) -> Dough {
  var dough = Dough(1, length: length)
  wait_on(edit dough, seconds)
  dough
}

fn covers(dough: Dough, at: Vec2) -> Bool { dough.body.at(at).depth > 0 }

fn width_at(dough: Dough, x: F32) -> Int {
  List.filled_by(180, y => vec2(x, F32(y - 90))).count(at => covers(dough, at))
}

test "a ribbon that's narrower than the road rises to three times the road's width" {
  set_time_limit(120s)
  var dough = risen_for(9)
  expect 4 <= width_at(dough, 36) <= 9
  wait_on(edit dough, 60)
  expect 36 <= width_at(dough, 36) <= 70
}
