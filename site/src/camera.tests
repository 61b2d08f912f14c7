fn settled(today: Day, aspect: F32) -> Camera {
  var camera = Camera(aspect)
  camera.step(today, 20)
  camera
}

test "the van stays in view for the whole crossing, in a wide window or a tall one" {
  var today = Day(), camera = settled(Day(), each(0.45, 1.6, 3))
  while today.phase == :crossing {
    in_window = (Van.of(today).at - camera.view().top_left) / camera.view().size
    expect 0.7 < in_window.x < 0.9 and 0.3 < in_window.y < 0.7
    today.pass(100)
    camera.step(today, 0.1)
  }
}

test "a zoom keeps the place under the pointer, and the camera then stays put" {
  var camera = Camera(1.6)
  pointer = vec2(0.3, 0.52)
  before = camera.place_under(pointer)
  camera.look(pointer, Vec2.zero(), 4)
  camera.step(Day(), 10)
  expect (camera.place_under(pointer) - before).length() < 0.01 and camera.view().size.x == 220
}

test "no drag or zoom loses the causeway" {
  var camera = Camera(1.6)
  camera.look(vec2(1, 1), vec2(each(-50, 50), each(-50, 50)), each(0, 1, 1000))
  middle = camera.place_under(vec2(0.5, 0.5))
  expect -60 < middle.x < 780 and middle.y.abs() < 90 and 30 < camera.view().size.x < 1000
}

fn pass_until(phase: Phase, edit today: Day, edit camera: Camera) {
  while today.phase != phase {
    today.let_gulls_in()
    today.pass(1000)
    camera.step(today, 1)
  }
}

test "a camera that's moved during the baking stays until it's sent back, or the morning comes" {
  var today = Day(), camera = Camera(1.6)
  pass_until(:baking, edit today, edit camera)
  camera.look(vec2(0.2, 0.5), Vec2.zero(), 3)
  chosen = camera.view()
  pass_until(each(:admiring, :feasting, :homeward), edit today, edit camera)
  camera.step(today, 60)
  expect camera.is_free and camera.view() == chosen

  if each(true, false) { camera.follow() } else { pass_until(:crossing, edit today, edit camera) }
  camera.step(today, 5)
  expect not camera.is_free and camera.view() != chosen
}

test "a camera that's moved at any other time is taken back when the day moves on" {
  var today = Day(), camera = Camera(1.6)
  (moved_in, next) = each((Phase.crossing, Phase.baking), (Phase.admiring, Phase.feasting))
  pass_until(moved_in, edit today, edit camera)
  camera.look(vec2(0.2, 0.5), Vec2.zero(), 3)
  pass_until(next, edit today, edit camera)
  expect not camera.is_free
}

test "a bearing is on the window's edge, and points to what's outside it" (x: i16, y: i16) {
  camera = settled(Day(), each(0.45, 1.6, 3))
  in_window = vec2(F32(x), F32(y)) / 50 + 0.5
  at = camera.place_under(in_window)
  if 0 <= in_window.x <= 1 and 0 <= in_window.y <= 1 { expect camera.bearing_of(at, 3) is none }
  if -0.1 < in_window.x < 1.1 and -0.1 < in_window.y < 1.1 { return }

  bearing = camera.bearing_of(at, 3) else panic("it has no bearing")
  from_middle = (bearing.edge - 0.5).abs()
  expect (max(from_middle.x, from_middle.y) - 0.5).abs() < 0.001
  expect (at - camera.place_under(bearing.edge)).normalize_or_zero().dot(bearing.heading) > 0.999
}
