test "the sun bakes the island's end first, and in the end all of the dough" {
  var today = Day()
  (east, west) = (vec2(causeway_length, 0), vec2(west_bound, 0))
  while today.phase == :crossing { today.pass(1000) }
  expect Sky.of(today, 0).doneness(east) == 0
  today.pass(5000)
  expect Sky.of(today, 0).doneness(east) == 1 and Sky.of(today, 0).doneness(west) == 0
  today.pass(20_000)
  expect Sky.of(today, 0).doneness(west) == 1
}

test "the light never jumps, from one day into the next" {
  var today = Day(), darkest: F32 = 1
  for _ in 0..15_000 {
    before = Sky.of(today, 0).light_at(vec2(300, 0))
    today.let_gulls_in()
    today.pass(20)
    light = Sky.of(today, 0).light_at(vec2(300, 0))
    expect (light.r - before.r).abs() < 0.03
    darkest = min(darkest, light.r)
  }

  expect today.phase == :crossing and 0.05 < darkest < 0.2
}
