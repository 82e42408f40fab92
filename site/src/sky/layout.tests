test "no two geese crowd each other, and all are on the canvas" (wide: u16, high: u16) {
  layout = Layout { width: 200.0 + F64(wide), height: 200.0 + F64(high) }
  spots = places_in_the_v().map(place => layout.spot(place, 0))
    + List.filled_by(9, index => layout.straggling(index))
  margin = layout.unit() * 0.45
  for i, spot in spots {
    expect margin < spot.x < layout.width - margin and margin < spot.y < layout.height - margin
    expect spots[..i].all(other => other.distance_to(spot) > layout.unit() * 0.9)
  }
}

test "the words read from left to right, with the west one above" {
  layout = Layout { width: 900.0, height: 600.0 }
  expect layout.lead().x < layout.in_arm(:west, 0).x < layout.in_arm(:west, 1).x
  expect layout.in_arm(:west, 0).y < layout.lead().y < layout.in_arm(:east, 0).y
}
