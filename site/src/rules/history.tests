import ./formation { Formation }
import ./samples { known_days, ten_day_route, v }

fn played() -> History {
  route = ten_day_route()
  trip = Trip { days: known_days()[..3], best: 2 }.after_hint(route)
    .after_leaving(route, 9, v("WASP WIN"))
  History { trip, hinted_ways: [known_days()], notebook: known_days() + trip.plans.values() }
}

fn after_setting_out(seed: Int) -> History {
  played().after(ten_day_route(), :set_out(Sketch { day: 3, formation: Formation() }, seed))
}

test "Start over clears only the days and the plans" {
  expect after_setting_out(1) == History { ..played(), trip: Trip { was_helped: true, best: 2 } }
}

test "only the best score and the notebook outlast New weather" {
  expect after_setting_out(7)
    == History { trip: Trip { seed: 7, best: 2 }, hinted_ways: [], notebook: played().notebook }
}

test "a V that's refused isn't flown or noted" {
  expect played().after(ten_day_route(), :fly(v("TO TAP"))) == played()
}
