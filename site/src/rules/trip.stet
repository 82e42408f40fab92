// One flock's journey as it's saved. It holds only a seed and words, and is flown again from them,
// so nothing that's read back can break a rule.
import json { Json }
import ./formation { Formation, Goose }
import ./journey { Journey }
import ./route { Route, energy_after }
import ./score { Feathers, Score }
import ./words { Words, are_words_of, words_of }

// The journey that's under way on one course, and the best that has been done there.
pub data Trip is Json {
  seed: Int = 1,
  days: List<Words> = [],
  // Whether any help has been taken in this weather.
  was_helped: Bool = false,
  // Whether `days` got home before the first help was taken, so that it doesn't count against them.
  landed_before_help: Bool = false,
  best: Feathers = 0,
  // A copy of the latest hint's way, for earlier releases, which keep no other. It's read only from
  // a save that has no hinted ways of its own.
  hinted_days: List<Words> = [],
  // The V that's planned for each day, counting from 0. That of a day already flown isn't used.
  plans: Map<Int, Words> = Map(),
}

// Stops at the first day that can't be flown, as after a word has been dropped from the lists.
pub fn Trip.resume(self, route: Route) -> Journey {
  claim identical(result.route, route)

  // It flies nothing but the saved words, in their order, and stops early only if it has to.
  claim result.flown.size <= @days.size and are_words_of(@days[..result.flown.size], result.flown)
  claim if @days.get(result.flown.size) is some(next) {
    every formation: Formation {
      if formation.spells(next.west, next.east) { result.refusal(formation) is not none }
    }
  }

  var journey = Journey(route)
  for day, words in @days {
    invariant identical(journey.route, route) and are_words_of(@days[..day], journey.flown)

    journey.fly(Formation.spelling(words.west, words.east) else break) catch _ { break }
  }

  journey
}

pub fn Trip.recording(self, journey: Journey) -> Trip {
  claim are_words_of(result.days, journey.flown)
  claim result == Trip { ..self, days: result.days, landed_before_help: false, best: result.best }

  // There's a feather for getting home, one for taking no help, and one for matching the known way.
  spec geese = journey.route.flock.geese
  spec is_as_fresh = geese.sum(goose => journey.energy(goose))
    >= geese.sum(goose => energy_after(journey.route.known_way, goose))
  spec earned = [true, not @was_helped, is_as_fresh].count(is_met => is_met)
  claim result.best == if journey.is_home() { max(@best, earned) } else { @best }

  best = max(@best, Score(journey, @was_helped).feathers())
  Trip { ..self, days: words_of(journey.flown), landed_before_help: false, best }
}

// Saving loses nothing: a journey that's recorded and then resumed on its route is the same one.
pub proof fn a_recorded_journey_is_resumed_exactly(trip: Trip, journey: Journey) {
  claim trip.recording(journey).resume(journey.route) == journey
}

// What's saved once this V has been flown. The page shows the journey that's resumed from it.
pub fn Trip.after_flying(self, route: Route, formation: Formation) -> Trip {
  spec before = @resume(route)
  claim succeeds == (before.refusal(formation) is none)
  claim if succeeds {
    result == @recording(result.resume(route))
      and result.resume(route).flown.size == before.flown.size + 1
  }

  // The later plans are still waiting.
  claim if succeeds { result.plans == @plans }

  claim if succeeds {
    every goose: Goose {
      result.resume(route).energy(goose) == before.energy(goose) + before.preview(formation, goose)
    }
  }

  var journey = @resume(route)
  journey.fly(formation)
  proof a_recorded_journey_is_resumed_exactly(self, journey)
  @recording(journey)
}

pub fn Trip.plan_for(self, route: Route, day: Int) -> Formation? {
  if day >= route.days() { return none }
  (try @plans.get(day)).formed_by(route.flock)
}

// Whether there's a plan for today or any later day, even beyond the forecast.
pub fn Trip.has_plans(self, journey: Journey) -> Bool {
  claim result == any day in journey.flown.size..journey.route.days() {
    @plan_for(journey.route, day) is not none
  }

  for day in journey.flown.size..journey.route.days() {
    if @plan_for(journey.route, day) is not none { return true }
  }

  false
}

// What's saved once a day has been left with this V.
pub fn Trip.after_leaving(self, route: Route, day: Int, formation: Formation) -> Trip {
  // Planning is free: the days flown, the help and the best score are as they were.
  claim result == Trip { ..self, plans: result.plans }

  claim if day < route.days() and route.flock.can_form(formation) {
    result.plan_for(route, day) == formation
  } else {
    result.plan_for(route, day) is none
  }

  claim every other: Int { other == day or result.plans.get(other) == @plans.get(other) }

  var trip = copy self
  if route.flock.can_form(formation) {
    trip.plans[day] = Words.of(formation)
  } else {
    _ = trip.plans.swap_remove(day)
  }

  trip
}

// What's saved once the player has gone back, to when only this many days had been flown.
pub fn Trip.after_going_back(self, journey: Journey, days: Size) -> Trip {
  require days <= journey.flown.size
  claim result == Trip { ..@recording(journey.rewound_to(days)), plans: result.plans }

  // The days that are undone become plans, and the later plans are kept.
  claim every day in days..journey.flown.size {
    result.plan_for(journey.route, day) == journey.flown[day].formation
  }

  claim every day: Int {
    day < journey.flown.size or result.plans.get(day) == @plans.get(day)
  }

  var plans = copy @plans
  for day in days..journey.flown.size { plans[day] = Words.of(journey.flown[day].formation) }
  Trip { ..@recording(journey.rewound_to(days)), plans }
}

// The harms: a landing after help is said to have found its own way, or one without is said not to.
pub proof fn a_landing_counts_the_help_before_it(trip: Trip, route: Route, formation: Formation) {
  claim if trip.after_flying(route, formation) returns flown {
    flown.was_helped == trip.was_helped
      and flown.score(route).was_helped == trip.was_helped
      and (not trip.was_helped or flown.best <= max(trip.best, 2))
  }
}

// What's saved once help has been taken.
pub fn Trip.after_help(self, route: Route) -> Trip {
  claim result == Trip { ..self, was_helped: true, landed_before_help: result.landed_before_help }

  // A landing that has already been made keeps its result.
  claim if @resume(route).is_home() { result.score(route) == @score(route) }

  if @was_helped { return self }
  Trip { ..self, was_helped: true, landed_before_help: @resume(route).is_home() }
}

// What's saved once a hint has been given from this way.
pub fn Trip.after_hint(self, way: Route) -> Trip {
  claim result == Trip { ..self, was_helped: true, hinted_days: result.hinted_days }
  claim are_words_of(result.hinted_days, way.known_way)

  Trip { ..self, was_helped: true, hinted_days: words_of(way.known_way) }
}

// A way's days are flown again, as the player's are, and count only if they get home.
pub fn way_from(days: [Words], route: Route) -> Route? {
  hinted = Trip { days }.resume(route)
  if hinted.is_home() { Route.checked(route.flock, hinted.flown) } else { none }
}

// The result that's shown at home.
pub fn Trip.score(self, route: Route) -> Score {
  Score(@resume(route), @was_helped and not @landed_before_help)
}
