import crc
import ./formation { Side }
import ./journey { Journey }

// Softening ends at this weather for every older seed, so this shows that `route` finds them a way.
test "every course has a way home in the best weather" {
  for course in Course.all {
    flock = course.flock()
    legs = course.search(flock).way_home(flock, [], List.filled(course.days, Weather.thermals))
    expect legs is not none
  }
}

// And for the newer seeds it ends at one of these.
test "every course has a way home in the best weather that has all three winds, on any days" {
  set_time_limit(120s)
  course = each(Course.all)
  headwind = each(1..course.days)
  flock = course.flock()
  search = course.search(flock)
  for west in 0..course.days {
    for east in 0..course.days {
      if west == east or west == headwind or east == headwind { continue }
      var weather = List.filled(course.days, Weather.thermals)
      weather[headwind] = :headwind
      weather[west] = :west_wind
      weather[east] = :east_wind
      expect search.way_home(flock, [], weather) is not none
    }
  }
}

test "the newer seeds bring all three winds, and the first headwind's day varies" {
  set_time_limit(120s)
  course = each(Course.all)
  var first_headwinds = List<Int>()
  for draw in 0..100 {
    weather = course.route(first_headwind_seed + draw).known_way.map(leg => leg.weather)
    expect weather.size == course.days and weather.has(:west_wind) and weather.has(:east_wind)
    first_headwinds.push(weather.find(:headwind) else panic("draw {draw} has no headwind"))
  }

  expect not first_headwinds.has(0) and Set.of(first_headwinds).size >= 7
  expect first_headwinds.all(day => first_headwinds.count(other => other == day) <= 25)
}

test "flying the known way brings every goose home" (course: Course, seed: Int, draw: u32) {
  route = course.route(each(seed, first_headwind_seed + Int(draw)))
  var journey = Journey(route)
  for leg in route.known_way {
    for side in Side.all {
      expect route.flock.everyday_words.has(leg.formation.word(side))
    }

    journey.fly(leg.formation)
    expect route.flock.geese.all(goose => journey.energy(goose) >= course.reserve)
  }

  expect journey.is_home() and journey.flown.size == course.days
  expect journey.yet_to_lead().is_empty()
}

test "routes have crosswinds from both sides" {
  for course in Course.all {
    for seed in 1..=20 {
      weather = course.route(seed).known_way.map(leg => leg.weather)
      expect weather.has(:west_wind) and weather.has(:east_wind)
    }
  }
}

test "a seed always gives the same route, and another seed another" {
  expect Course.waypoints.route(1) == Course.waypoints.route(1)
  expect Course.waypoints.route(1) != Course.waypoints.route(2)
}

// released.tests can only sample the seeds. This notices a change to the everyday words, or to
// their order, however few routes it would alter.
test "the search is given the Vs that it was released with, in the same order" {
  fingerprints = Course.all.map(course => {
    formations = copy course.search(course.flock()).formations
    crc.crc32(0, formations.map(it => "{it.word(:west)} {it.word(:east)}").join(","))
  })

  expect fingerprints == [1992820479, 3357131510, 3635701533, 1199463391, 1906153908, 4069682633]
}
