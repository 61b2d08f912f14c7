fn news_with(in_van: Int) -> Text {
  var today = Day()
  while today.in_van > in_van { today.pass(1) }
  expect today.in_van == in_van
  news_of(today)
}

test "the yards to the island are rounded up, so there's one to go until the van arrives" {
  expect news_with(1144) == "2 yards to the island"
  expect news_with(594) == "1 yard to the island" and news_with(44) == "1 yard to the island"
  expect news_with(0) == "Here comes the sun."
}
