import ./samples { ten_day_route, ten_legs }

fn known_days() -> List<Words> {
  ten_legs().map(leg => Words { west: leg.formation.word(:west), east: leg.formation.word(:east) })
}

test "a journey that's recorded is resumed exactly" {
  journey = Trip { days: known_days()[..4] }.resume(ten_day_route())
  expect journey.flown == ten_legs()[..4]
  expect Trip {}.recording(journey).resume(ten_day_route()) == journey
}

test "a damaged day ends the journey there" (west: Text, east: Text) {
  var days = known_days()
  days[2] = Words { west: "{west}?", east }
  expect Trip { days }.resume(ten_day_route()).flown == ten_legs()[..2]
}

test "a hinted way is read back only if all of it can be flown, and starting over forgets it" {
  route = ten_day_route()
  hinted = Trip {}.after_hint(route)
  expect hinted.hinted_way(route) == route and hinted.restarted(1) == Trip {}
  expect Trip {}.hinted_way(route) is none
  expect Trip { hinted_days: known_days()[..9] }.hinted_way(route) is none

  // S can't lead on each of the first two days.
  expect Trip { hinted_days: List.filled(10, known_days()[0]) }.hinted_way(route) is none
}

test "feathers are for getting home, for needing no help, and for matching the known way" {
  home = Trip { days: known_days() }.resume(ten_day_route())
  expect Score(home, false) == Score { is_home: true, was_helped: false, energy: 101, target: 101 }
  expect Score(home, false).feathers() == 3 and Score(home, true).feathers() == 2
  expect Score(home.rewound_to(9), false).feathers() == 0

  // IN and IT leave O and S straggling, which costs 2 beside ION and ITS.
  var days = known_days()
  days[9] = Words { west: "IN", east: "IT" }
  thin = Trip { days }.resume(ten_day_route())
  expect Score(thin, true).energy == 99 and Score(thin, true).feathers() == 1
}

test "the best score outlasts going back and starting over" {
  home = Trip { days: known_days() }.resume(ten_day_route())
  trip = Trip { was_helped: true }.recording(home).recording(home.rewound_to(3))
  expect trip.best == 2 and trip.restarted(7) == Trip { seed: 7, best: 2 }
}
