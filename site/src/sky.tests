test "the sun bakes the island's end first, and in the end all of the dough" {
  var today = Day()
  (east, west) = (vec2(causeway_length, 0), vec2(west_bound, 0))
  while today.phase == :crossing { today.pass(1000) }
  expect Sky.of(today, 0).doneness(east) == 0
  today.pass(5000)
  expect Sky.of(today, 0).doneness(east) == 1 and Sky.of(today, 0).doneness(west) == 0
  today.pass(20_000)
  expect Sky.of(today, 0).doneness(west) == 1
}
