import shading { vec2 }

// The van is a second from the island. A short loaf will do, and is quicker on the CPU.
fn about_to_arrive() -> World {
  var today = Day()
  while today.in_van > 1000 * day.van_speed { today.pass(1000) }
  World { today, loaf: Dough(1, length: 60), flock: gulls.flock(), camera: Camera(1.6) }
}

test "a pull that's unfinished when the van arrives doesn't hold up the camera" {
  var world = about_to_arrive()
  world.camera.step(world.today, 20)
  world.hear(:press(:knead, vec2(0.2, 0.5)))
  world.hear(:move(vec2(0.2, 0.1)))
  for _ in 0..12 { world.step(1000) }
  expect world.today.phase == :baking and world.camera.view().size.x > 800
}
