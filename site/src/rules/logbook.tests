import ./samples { known_days, ten_day_route, v }

fn save(edit logbook: Logbook, trip: Trip) {
  seen = copy logbook
  if not logbook.keep(seen, trip) { panic("nothing else has saved") }
}

fn notes(logbook: Logbook, course: Course) -> Text {
  logbook.notebook_on(course).map(words => "{words.west} {words.east}").join(", ")
}

test "the notebook has each V that's flown or planned once, and none of a hint's way" {
  route = ten_day_route()
  var logbook = Logbook()
  trip = Trip {}.after_hint(route).after_flying(route, v("WASP WIN"))
  save(edit logbook, trip.after_leaving(route, 1, v("WIN WASP")))
  save(edit logbook, trip.after_leaving(route, 2, v("TOP TAN")))
  save(edit logbook, trip.restarted(2))
  expect notes(logbook, :waypoints) == "WASP WIN, TOP TAN" and notes(logbook, :lakefront) == ""
}

test "an old save's notebook begins with its days, and keeps them when the days go" {
  var logbook = Logbook {
    trips: Map.of([Trip { days: known_days()[..2] }], it => ("waypoints", it)),
  }

  expect notes(logbook, :waypoints) == "SPINY STOW, WON WAITS"
  save(edit logbook, Trip {})
  expect notes(logbook, :waypoints) == "SPINY STOW, WON WAITS"
}

test "each hinted way is kept once, with the latest first, until the weather changes" {
  (first, second) = (known_days(), known_days()[..9] + [Words { west: "IN", east: "IT" }])

  // An old save has just its last hint's way.
  var logbook = Logbook { trips: Map.of([Trip { hinted_days: first }], it => ("waypoints", it)) }
  expect logbook.hinted_ways_on(:waypoints) == [first]
  for _ in 0..2 { save(edit logbook, Trip { hinted_days: second }) }
  expect logbook.hinted_ways_on(:waypoints) == [second, first]
  save(edit logbook, logbook.trip_on(:waypoints).restarted(1))
  expect logbook.hinted_ways_on(:waypoints) == [second, first]
  save(edit logbook, Trip { hinted_days: first })
  expect logbook.hinted_ways_on(:waypoints) == [first, second]
  expect logbook.hinted_ways_on(:lakefront) == []
  save(edit logbook, logbook.trip_on(:waypoints).restarted(2))
  expect logbook.hinted_ways_on(:waypoints) == []
}
