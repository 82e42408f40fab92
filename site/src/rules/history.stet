// All that's kept of one flock, what each move does to it, and how long each part lasts.
import ./move { Move, Sketch }
import ./notebook { has_no_repeats, lists, noting }
import ./route { Route }
import ./trip { Trip }
import ./words { Words, words_of }

pub data History {
  trip: Trip,
  // The days of every way that has been hinted in this weather, with the latest first.
  hinted_ways: List<List<Words>>,
  // Every V that this flock has flown or planned.
  notebook: List<Words>,
}

// What outlasts setting out again. The same seed is Start over, and another is New weather.
//
//                                     Start over   New weather
//   The days flown and the plans      cleared      cleared
//   Help and the hinted ways          kept         cleared
//   The best score and the notebook   kept         kept
fn History.restarted(take self, seed: Int) -> History {
  if seed == @trip.seed {
    History { ..self, trip: Trip { seed, was_helped: @trip.was_helped, best: @trip.best } }
  } else {
    History { trip: Trip { seed, best: @trip.best }, hinted_ways: [], notebook: @notebook }
  }
}

// `route` is the one that the trip's seed gives.
pub fn History.after(take self, route: Route, move: Move) -> History {
  spec before = old self
  spec moved = trip_after(before.trip, route, move)
  spec is_same_weather = if move is :set_out(_, seed) { seed == before.trip.seed } else { true }

  // Only setting out again changes the trip further, and it keeps the best score.
  claim result.trip
    == if move is :set_out(_, seed) {
      Trip { seed, was_helped: is_same_weather and before.trip.was_helped, best: before.trip.best }
    } else {
      moved
    }

  // A hinted way lasts exactly as long as the weather, and the latest comes first.
  claim every days: List<Words> {
    result.hinted_ways.has(days)
      == ((is_same_weather and before.hinted_ways.has(days))
        or (move is :take_hint(way) and days == words_of(way.known_way)))
  }

  claim if move is :take_hint(way) { result.hinted_ways.first() == words_of(way.known_way) }

  // The notebook loses nothing, lists no V twice, and gains just the days and the plans.
  claim (not has_no_repeats(before.notebook) or has_no_repeats(result.notebook))
    and every words: Words {
      lists(result.notebook, words)
        == (lists(before.notebook, words) or lists(moved.days + moved.plans.values(), words))
    }

  trip = trip_after(@trip, route, move)
  notebook = noting(@notebook, trip.days + trip.plans.values())
  match move {
    :set_out(_, seed) => History { ..self, trip, notebook }.restarted(seed)
    :take_hint(way) => History {
      trip,
      hinted_ways: putting_first(words_of(way.known_way), @hinted_ways),
      notebook,
    }
    else => History { ..self, trip, notebook }
  }
}

// For a flock that sets out again, this is the trip that it leaves behind.
fn trip_after(trip: Trip, route: Route, move: Move) -> Trip {
  // No move lowers the best score or forgets help, and only taking help counts as help.
  claim result.seed == trip.seed and result.best >= trip.best
  claim result.was_helped == (trip.was_helped or move is :take_help | :take_hint(_))

  match move {
    :leave_day(sketch) | :set_out(sketch, _) =>
      trip.after_leaving(route, sketch.day, sketch.formation)
    :go_back(sketch, days) => trip.after_leaving(route, sketch.day, sketch.formation)
      .after_going_back(trip.resume(route), days)
    :fly(formation) => trip.after_flying(route, formation) catch _ { trip }
    :take_hint(way) => trip.after_hint(way)
    :take_help => trip.after_help(route)
    :choose_flock(_) => trip
  }
}

fn putting_first(latest: List<Words>, ways: [List<Words>]) -> List<List<Words>> {
  claim every days: List<Words> { result.has(days) == (ways.has(days) or days == latest) }
  claim result.first() == latest

  [latest] + ways.filter(days => days != latest)
}
