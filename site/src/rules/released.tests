// A save holds only a seed and words, so it relies on today's game giving the routes and accepting
// the words that earlier releases did. released/ records those. If a test here fails, the change
// would cut players' journeys short, so don't just record new answers: see README.md,
// "Keeping old saves".
import ./course { Course }
import ./journey { Journey }
import ./score { Score }
import ./weather { Weather }

const released_routes: Str = embed "released/routes.txt"
const released_words: Str = embed "released/words.txt"

// A save with a finished journey on each course.
pub const released_logbook: Str = embed "released/logbook.json"

// A save of WAYPOINTS after WASP WIN and the hinted ANY ATOP, with ON OATS planned for day 5.
pub const released_save_in_play: Str = embed "released/save_in_play.json"

table initial_of(weather: Weather) -> Str {
  :calm      => "c"
  :tailwind  => "t"
  :thermals  => "u"
  :headwind  => "h"
  :west_wind => "w"
  :east_wind => "e"
}

// The course, the seed, each day's weather, and the energy that the third feather asks for.
fn summary(course: Course, seed: Int) -> Text {
  route = course.route(seed)
  weather = route.known_way.map(leg => initial_of(leg.weather)).join("")
  "{course.name} {seed} {weather} {Score(Journey(route), false).target}"
}

test "each course's seeds give the routes that they were released with" {
  set_time_limit(120s)
  course = each(Course.all)
  lines = released_routes.lines().filter(line => line.starts_with("{course.name} "))
  expect lines.size == 60
  for line in lines {
    seed = line.words().list()[1].to_int() else panic("a line's second word is its seed")
    expect summary(course, seed) == line
  }
}

test "no word that a save may hold has been dropped" {
  released = Set.of(released_words.words().list().map(word => copy word))
  course = each(Course.all)
  accepted = copy course.flock().words
  spelled =
    released_words.words().list().filter(word => word.bytes.all(byte => course.letters.has(byte)))
  expect spelled.filter(word => not accepted.has(word)) == []

  // Adding a rare word is safe. Add it to released/words.txt too, so that it's kept from then on.
  expect accepted.filter(word => not released.has(word)) == []
}
