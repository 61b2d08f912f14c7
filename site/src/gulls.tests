import ./day { Day }

// The bread is a band that lies well to the south of the road.
fn band() -> Sheet {
  Sheet(vec2(0, -90), vec2(400, 90), at => 1 - (at.y - 40).abs() / 20)
}

test "gulls settle on the bread wherever it is, and never where it has gone" {
  set_time_limit(120s)
  var birds = flock(), meal = Feast { front: 0 }
  bread = band()
  for _ in 0..150 {
    meal.front += 1.4
    feed(edit birds, bread, meal, 0.1)
  }

  standing = birds.items().filter(gull => gull.height < 0.06)
  expect standing.size > 600 and birds.items().count(gull => gull.height > 0.5) > 600
  expect standing.all(gull => (gull.at.y - 40).abs() < 22)
  expect standing.all(gull => meal.from_bite(gull.at, bread.at(gull.at).depth) > -2)
}

test "no bread is missing before the feast, and none is left after it" (x: u8, y: i8, depth: u8) {
  at = vec2(mix(flow.west_bound, causeway_length + 2, F32(x) / 255), F32(y))
  var today = Day()
  for _ in 0..4 { today.pass(60_000) }
  today.let_gulls_in()
  expect Feast.of(today).from_bite(at, F32(depth) / 200) > 0
  while today.phase == :feasting { today.pass(1000) }
  expect Feast.of(today).from_bite(at, F32(depth) / 200) < 0
}
