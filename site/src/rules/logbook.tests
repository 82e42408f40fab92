import ./formation { Formation }
import ./move { Sketch }
import ./samples { known_days, leg, ten_day_route, ten_legs, v, waypoints }
import ./words { words_of }

fn save(edit logbook: Logbook, move: Move) {
  seen = copy logbook
  if not logbook.keep(seen, ten_day_route(), move) { panic("nothing else has saved") }
}

fn setting_out(seed: Int) -> Move { :set_out(Sketch { day: 0, formation: Formation() }, seed) }

fn notes(logbook: Logbook, course: Course) -> Text {
  logbook.notebook_on(course).map(words => "{words.west} {words.east}").join(", ")
}

test "the notebook has each V that's flown or planned once, and none of a hint's way" {
  var logbook = Logbook()
  save(edit logbook, :take_hint(ten_day_route()))
  save(edit logbook, :fly(v("WASP WIN")))
  save(edit logbook, :leave_day(Sketch { day: 1, formation: v("WIN WASP") }))
  save(edit logbook, :leave_day(Sketch { day: 2, formation: v("TOP TAN") }))
  save(edit logbook, setting_out(2))
  expect notes(logbook, :waypoints) == "WASP WIN, TOP TAN" and notes(logbook, :lakefront) == ""
}

test "an old save's notebook begins with its days, and keeps them when the days go" {
  var logbook = Logbook {
    trips: Map.of([Trip { days: known_days()[..2] }], it => ("waypoints", it)),
  }

  expect notes(logbook, :waypoints) == "SPINY STOW, WON WAITS"
  save(edit logbook, setting_out(1))
  expect notes(logbook, :waypoints) == "SPINY STOW, WON WAITS"
}

test "each hinted way is kept once, with the latest first, until the weather changes" {
  other_way = Route.checked(waypoints(), ten_legs()[..9] + [leg(:tailwind, "IN IT")])
    else panic("these legs keep the rules")
  (first, second) = (known_days(), words_of(other_way.known_way))

  // An old save has just its latest way.
  var logbook = Logbook { trips: Map.of([Trip { hinted_days: first }], it => ("waypoints", it)) }
  expect logbook.hinted_ways_on(:waypoints) == [first]
  for _ in 0..2 { save(edit logbook, :take_hint(other_way)) }
  expect logbook.hinted_ways_on(:waypoints) == [second, first]
  save(edit logbook, setting_out(1))
  expect logbook.hinted_ways_on(:waypoints) == [second, first]
  save(edit logbook, :take_hint(ten_day_route()))
  expect logbook.hinted_ways_on(:waypoints) == [first, second]
  expect logbook.hinted_ways_on(:lakefront) == []
  save(edit logbook, setting_out(2))
  expect logbook.hinted_ways_on(:waypoints) == []
}

test "a tab that has missed a save can choose a flock, but can't fly" {
  var logbook = Logbook()
  save(edit logbook, :fly(v("SPINY STOW")))
  expect not logbook.keep(Logbook(), ten_day_route(), :fly(v("WASP WIN")))
  expect logbook.keep(Logbook(), ten_day_route(), :choose_flock(:snowflake))
  expect logbook.course == :snowflake and logbook.trip_on(:waypoints).days == known_days()[..1]
}
