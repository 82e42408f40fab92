import ../rules/samples { ten_day_route, v }

test "the scene has each goose's numbers, and those of the open places" {
  var journey = Journey(ten_day_route())
  journey.fly(v("SPINY STOW"))

  // Today's wind is from the west.
  scene = Scene(journey, Draft { formation: v("TO TAP") })
  expect scene.members.map(it => it.energy) == [12, 9, 13, 10, 11, 11, 12, 10, 4]
  expect scene.members.map(it => it.change) == [-1, 0, -1, 1, -2, -1, -1, -6, -1]
  expect scene.open_places() == [
    (:arm(:west, 1), -1), (:arm(:west, 2), 0), (:arm(:west, 3), 1), (:arm(:west, 4), 1),
    (:arm(:east, 2), 2), (:arm(:east, 3), 3), (:arm(:east, 4), 3),
  ]
}
