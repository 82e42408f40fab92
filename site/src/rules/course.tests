import crc
import ./formation { Side }
import ./journey { Journey }

// Softening ends at this weather whatever the seed, so this shows that `route` always finds a way.
test "every course has a way home in the best weather" {
  for course in Course.all {
    flock = course.flock()
    legs = course.search(flock).way_home(flock, [], List.filled(course.days, Weather.thermals))
    expect legs is not none
  }
}

test "flying the known way brings every goose home" (course: Course, seed: Int) {
  route = course.route(seed)
  var journey = Journey(route)
  for leg in route.known_way {
    for side in Side.all {
      expect route.flock.everyday_words.has(leg.formation.word(side))
    }

    journey.fly(leg.formation)
    expect route.flock.geese.all(goose => journey.energy(goose) >= course.reserve)
  }

  expect journey.is_home() and journey.flown.size == course.days
  expect journey.yet_to_lead().is_empty()
}

test "routes have crosswinds from both sides" {
  for course in Course.all {
    for seed in 1..=20 {
      weather = course.route(seed).known_way.map(leg => leg.weather)
      expect weather.has(:west_wind) and weather.has(:east_wind)
    }
  }
}

test "a seed always gives the same route, and another seed another" {
  expect Course.waypoints.route(1) == Course.waypoints.route(1)
  expect Course.waypoints.route(1) != Course.waypoints.route(2)
}

// released.tests can only sample the seeds. This notices a change to the everyday words, or to
// their order, however few routes it would alter.
test "the search is given the Vs that it was released with, in the same order" {
  fingerprints = Course.all.map(course => {
    formations = copy course.search(course.flock()).formations
    crc.crc32(0, formations.map(it => "{it.word(:west)} {it.word(:east)}").join(","))
  })

  expect fingerprints == [1992820479, 3357131510, 3635701533, 1199463391, 1906153908, 4069682633]
}
