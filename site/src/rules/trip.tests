import ./samples { known_days, ten_day_route, ten_legs, v }

test "a journey that's recorded is resumed exactly" {
  journey = Trip { days: known_days()[..4] }.resume(ten_day_route())
  expect journey.flown == ten_legs()[..4]
  expect Trip {}.recording(journey).resume(ten_day_route()) == journey
}

test "a damaged day ends the journey there" (west: Text, east: Text) {
  var days = known_days()
  days[2] = Words { west: "{west}?", east }
  expect Trip { days }.resume(ten_day_route()).flown == ten_legs()[..2]
}

test "a hinted way is read back only if all of it can be flown" {
  route = ten_day_route()
  expect way_from(Trip {}.after_hint(route).hinted_days, route) == route
  expect way_from([], route) is none
  expect way_from(known_days()[..9], route) is none

  // S can't lead on each of the first two days.
  expect way_from(List.filled(10, known_days()[0]), route) is none
}

test "the best score outlasts going back" {
  home = Trip { days: known_days() }.resume(ten_day_route())
  trip = Trip { was_helped: true }.recording(home).recording(home.rewound_to(3))
  expect trip.best == 2
}

test "a day that's left keeps two built-in words as its plan, and anything less clears it" {
  route = ten_day_route()
  planned = Trip {}.after_leaving(route, 2, v("WASP WIN"))
  expect planned.plan_for(route, 2) == v("WASP WIN") and planned.plan_for(route, 1) is none
  less = each(Formation(), v("WASP W"), v("WASP WI"), v("WASP WED"))
  expect planned.after_leaving(route, 2, less) == Trip {}
}

test "a saved plan that isn't two of the flock's words, or is for no day, is no plan" {
  (day, west) = each((0, "WSAP"), (0, "WINS"), (0, "wasp"), (0, ""), (10, "WASP"), (-1, "WASP"))
  trip = Trip { plans: Map.of([day], it => (it, Words { west, east: "WIN" })) }
  expect not trip.has_plans(Journey(ten_day_route()))
  expect trip.plan_for(ten_day_route(), max(day, 0)) is none
}

test "going back turns the days undone into plans, in place of older ones, and keeps the later" {
  route = ten_day_route()
  trip = Trip { days: known_days()[..3] }
    .after_leaving(route, 1, v("TO TAP"))
    .after_leaving(route, 9, v("WASP WIN"))
  back = trip.after_going_back(trip.resume(route), 1)
  expect back.days == known_days()[..1]
  expect [1, 2, 3, 9].map(day => back.plan_for(route, day))
    == [v("WON WAITS"), v("TIPSY TOWN"), none, v("WASP WIN")]
}

test "there are plans while any day from today on has one, however far off" {
  route = ten_day_route()
  flown = Trip { days: known_days()[..3] }
  expect [2, 3, 9].map(day => {
    flown.after_leaving(route, day, v("WASP WIN")).has_plans(flown.resume(route))
  }) == [false, true, true]
}
