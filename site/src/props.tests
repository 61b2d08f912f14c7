test "houses, people, trees and sheep are on dry land, and off the road" {
  for prop in on_land {
    expect coast.inland(prop.at) > prop.size
    expect coast.from_road(prop.at) > coast.road_half_width + prop.size * 0.7
  }

  for kind in [Kind.house, :islander, :tree, :sheep] {
    expect on_land.count(prop => prop.kind == kind) > 10
  }
}

test "boats and rocks are at sea" {
  for prop in boats + rocks { expect coast.ashore(prop.at) < -prop.size }
}
