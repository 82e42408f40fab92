import ../rules/journey { Journey }
import ../rules/samples { after_known, ten_day_route, today_of, v }
import ../rules/trip { Trip }

test "the scene has each goose's numbers, and those of the open places" {
  // Today's wind is from the west.
  scene = Scene(today_of(after_known(1)), Draft { formation: v("TO TAP") })
  expect scene.members.filter_map(it => it.energy) == [12, 9, 13, 10, 11, 11, 12, 10, 4]
  expect scene.members.map(it => it.change) == [-1, 0, -1, 1, -2, -1, -1, -6, -1]
  expect scene.open_places() == [
    (:arm(:west, 1), -1), (:arm(:west, 2), 0), (:arm(:west, 3), 1), (:arm(:west, 4), 1),
    (:arm(:east, 2), 2), (:arm(:east, 3), 3), (:arm(:east, 4), 3),
  ]
}

test "a later day has its own weather, and energies only if the plans before it are good" {
  route = ten_day_route()
  trip = Trip {}.after_leaving(route, 0, v("SPINY STOW"))
  draft = Draft { formation: v("SO SAT") }
  checked = Scene(Outlook(Journey(route), trip, 1), draft)
  expect checked.weather == :west_wind and checked.later_day == 1
  expect checked.members.filter_map(it => it.energy) == [12, 9, 13, 10, 11, 11, 12, 10, 4]
  expect checked.members.filter(it => it.would_wear_out()).map(it => it.goose) == ['S']

  unchecked = Scene(Outlook(Journey(route), trip, 2), draft)
  expect unchecked.members.map(it => it.change) == [-2, 0, -2, -2, 0, -2, -2, 1, -8]
  expect unchecked.members.all(it => it.energy is none and not it.would_wear_out())
}
