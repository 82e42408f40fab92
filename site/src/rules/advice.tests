import random
import ./course { Course }
import ./samples { after, narrow_days, ten_day_route, wasteful_days }

test "on the known way, the advice is the known way" {
  expect way_on(after(ten_day_route(), ["SPINY STOW"]), []) == ten_day_route()
}

test "off the known way, following the advice leads home" (course: Course, first: u16) {
  var journey = Journey(course.route(1))
  formations = formations_of(journey.route.flock.words)
  journey.fly(formations[Int(first) * 37 % formations.size])
  journey = last_hopeful(journey, [])
  var hinted = List<List<Words>>()
  while not journey.is_home() {
    legs = way_on(journey, hinted)?.known_way else panic("the advice ran out")
    hinted = [words_of(legs)]
    journey.fly(legs[journey.flown.size].formation)
  }

  expect journey.yet_to_lead().is_empty()
}

// This reaches the tired and hopeless days too, where a search is likeliest to break a rule.
test "wherever a player strays to, there's a way on from the wrong turn" (
  course: Course,
  seed: Int,
) {
  var journey = Journey(course.route(seed)), rng = random.new(seed)
  formations = formations_of(journey.route.flock.words)
  for _ in 0..20 {
    journey.fly(formations[rng.below(formations.size)]) catch _ { continue }
  }

  expect way_on(last_hopeful(journey, []), []) is not none
}

test "a wasted day leaves no way on, and going back finds the last day that had one" {
  journey = after(Course.waypoints.route(1), wasteful_days[..7])
  expect way_on(journey, []) is none
  expect last_hopeful(journey, []).flown.size == 5
}

test "the flock is grounded only when no V at all can be flown" {
  expect not is_grounded(after(Course.waypoints.route(1), wasteful_days[..7]))
  expect is_grounded(after(Course.waypoints.route(1), wasteful_days))
}

// The page's tests of a hinted way rely on this. If a new word breaks it, find other narrow days.
test "after the narrow days, only the hinted way can tell that its next day wasn't a wrong turn" {
  route = Course.nightjars.route(1)
  way = way_on(after(route, narrow_days), []) else panic("these days have a way")
  strayed = after(route, narrow_days + ["IT INS", "GAS GIN"])
  expect last_hopeful(strayed, [words_of(way.known_way)]).flown.size == 5
  expect last_hopeful(strayed, []).flown.size == 4
}

test "of two hinted ways that both go on from here, the latest is given" {
  route = Course.waypoints.route(1)
  ways = ["TOP TAN", "ON OATS"].map(second => {
    way_on(after(route, ["WASP WIN", second]), []) else panic("these days have a way")
  })

  (latest, earlier) = each((ways[0], ways[1]), (ways[1], ways[0]))
  hinted = [words_of(latest.known_way), words_of(earlier.known_way)]
  expect way_on(after(route, ["WASP WIN"]), hinted) == latest
  expect way_on(after(route, ["WASP WIN", "ON OATS"]), hinted) == ways[1]
}
