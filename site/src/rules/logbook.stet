// What's kept between visits. Only seeds and words are saved, and a journey is flown again from
// them, so nothing that's read back can break a rule.
import json { Json }
import ./course { Course }
import ./formation { Formation }
import ./journey { Journey }
import ./route { Route, energy_after }

pub const most_feathers = 3

pub type Feathers = Int where 0 <= it <= most_feathers
pub data Words is Json { west: Text, east: Text }

// The journey that's under way on one course, and the best that has been done there.
pub data Trip is Json {
  seed: Int = 1,
  days: List<Words> = [],
  was_helped: Bool = false,
  best: Feathers = 0,
}

// `trips` is keyed by the course's name.
pub data Logbook is Json { course: Course = :waypoints, trips: Map<Text, Trip> = Map() }

pub fn Logbook.trip_on(self, course: Course) -> Trip { @trips.get(course.name) else Trip {} }

// Stops at the first day that can't be flown, as after a word has been dropped from the lists.
pub fn Trip.resume(self, route: Route) -> Journey {
  var journey = Journey(route)
  for words in @days {
    journey.fly(Formation.spelling(words.west, words.east) else break) catch _ { break }
  }

  journey
}

pub fn Trip.recording(self, journey: Journey) -> Trip {
  days = journey.flown.map(leg => Words {
    west: leg.formation.word(:west),
    east: leg.formation.word(:east),
  })

  Trip { ..self, days, best: max(@best, Score(journey, @was_helped).feathers()) }
}

pub fn Trip.restarted(self, seed: Int) -> Trip { Trip { seed, best: @best } }

// `target` is the energy that the known way comes home with.
pub data Score { is_home: Bool, was_helped: Bool, energy: Int, target: Int }

pub fn Score.new(journey: Journey, was_helped: Bool) -> Score {
  route = journey.route
  Score {
    is_home: journey.is_home(),
    was_helped,
    energy: route.flock.geese.sum(goose => journey.energy(goose)),
    target: route.flock.geese.sum(goose => energy_after(route.known_way, goose)),
  }
}

pub fn Score.meets_target(self) -> Bool { @energy >= @target }

pub fn Score.feathers(self) -> Feathers {
  if not @is_home { return 0 }
  1 + (if @was_helped { 0 } else { 1 }) + (if @meets_target() { 1 } else { 0 })
}
