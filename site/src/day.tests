// Returns how many seconds the phase lasted.
fn finish_phase(edit day: Day) -> Int {
  phase = day.phase
  var seconds = 0
  while day.phase == phase {
    day.pass(1000)
    seconds += 1
  }

  seconds
}

test "a day goes from the crossing to the drive home, and then begins again" {
  var day = Day()
  expect finish_phase(edit day) == 147 and day.phase == :baking
  expect finish_phase(edit day) == 15 and day.phase == :admiring
  day.let_gulls_in()
  expect finish_phase(edit day) == 58 and day.phase == :homeward
  expect finish_phase(edit day) == 17 and day == Day()
}

test "the gulls can't be let in on raw dough" {
  var day = Day()
  day.pass(5000)
  day.let_gulls_in()
  expect day.phase == :crossing and day.raw == 55_000 and day.spilled() == 55_000
}
