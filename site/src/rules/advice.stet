// Hints: a way home from wherever the player has got to.
import ./coach { Remark, hint }
import ./course { Course }
import ./draft { Draft }
import ./flock { formations_of }
import ./formation { Formation }
import ./journey { Journey }
import ./logbook { Logbook }
import ./route { Leg, Route }
import ./search { Search }
import ./trip { Trip, way_from }
import ./words { Words, are_words_of, words_of }

const search_width = 60

// Whether this route has the journey's geese and weather, and its known way begins with the days
// that have been flown.
pub fn continues(way: Route, journey: Journey) -> Bool {
  way.flock == journey.route.flock
    and way.days() == journey.route.days()
    and List
      .filled_by(way.days(), day => day)
      .all(day => way.weather(day) == journey.route.weather(day))
    and way.known_way[..journey.flown.size] == journey.flown
}

// Whether one of these saved ways goes on from here.
spec fn any_continues(hinted: [List<Words>], journey: Journey) -> Bool {
  any days in hinted {
    way_from(days, journey.route) is some(way) and continues(way, journey)
  }
}

fn first_that_continues(hinted: [List<Words>], journey: Journey) -> Route? {
  claim if result is some(way) { continues(way, journey) }
  claim (result is not none) == any_continues(hinted, journey)

  flown = words_of(journey.flown)
  for days in hinted {
    // Comparing the words is much quicker than flying them.
    if days.size < flown.size or days[..flown.size] != flown { continue }
    if way_from(days, journey.route) is some(way) and continues(way, journey) { return way }
  }

  none
}

// Returns a route whose known way goes on from here. The search is fallible, so the ways that it
// has found before are passed back as `hinted`, and a player who follows one is never left
// stranded.
pub fn way_on(journey: Journey, hinted: [List<Words>]) -> Route? {
  claim if result is some(way) { continues(way, journey) }
  claim if journey.flown.is_empty() { result is not none }
  claim if any_continues(hinted, journey) { result is not none }

  if continues(journey.route, journey) { return journey.route }
  if first_that_continues(hinted, journey) is some(way) { return way }

  flock = journey.route.flock
  way = try (search_with(flock.everyday_words, journey) else search_with(flock.words, journey))
  if not continues(way, journey) { panic("the search left the journey") }
  way
}

fn search_with(words: [Text], journey: Journey) -> Route? {
  search = Search { formations: formations_of(words), width: search_width }
  ahead = journey.route.known_way[journey.flown.size..].map(leg => leg.weather)
  legs = try search.way_home(journey.route.flock, journey.flown, ahead)
  way = Route.checked(journey.route.flock, legs) else panic("the search broke a rule")
  way
}

// `draft` is what the player is shown, and `way` is to be saved, and passed back for later hints.
pub data Hint { way: Route, draft: Draft, remark: Remark }

// Today's hints are numbered from 1. Returns none if no way home is found.
pub fn hint_for(journey: Journey, hinted: [List<Words>], number: Int) -> Hint? {
  require not journey.is_home() and number >= 1
  claim if any_continues(hinted, journey) { result is not none }
  claim if journey.flown.is_empty() { result is not none }

  // Each hint shows a part of the way's next V, and the third shows one that can be flown.
  claim if result is some(given) {
    spec next = given.way.known_way[journey.flown.size].formation
    spec shown = given.draft.formation
    continues(given.way, journey)
      and shown.leader == next.leader
      and (number < 2 or shown.word(:west) == next.word(:west))
      and (number < 3 or (shown == next and journey.refusal(shown) is none))
  }

  way = try way_on(journey, hinted)
  proof advice_can_be_flown(way, journey)
  (draft, remark) = hint(way.known_way[journey.flown.size].formation, number)
  Hint { way, draft, remark }
}

// The journey as it stood on the latest day from which a way home can be found.
pub fn last_hopeful(journey: Journey, hinted: [List<Words>]) -> Journey {
  claim identical(result.route, journey.route)
  claim result.flown.size <= journey.flown.size
    and result.flown == journey.flown[..result.flown.size]
  claim way_on(result, hinted) is not none
  claim every days in result.flown.size + 1..=journey.flown.size {
    way_on(journey.rewound_to(days), hinted) is none
  }

  for days in reverse 1..=journey.flown.size {
    rewound = journey.rewound_to(days)
    if way_on(rewound, hinted) is not none { return rewound }
  }

  journey.rewound_to(0)
}

// Whether every V that these geese can spell would be refused today.
pub fn is_grounded(journey: Journey) -> Bool {
  claim result
    == (not journey.is_home()
      and every formation: Formation { journey.refusal(formation) is not none })

  not journey.is_home()
    and formations_of(journey.route.flock.words).all(it => journey.refusal(it) is not none)
}

// Advice is never a formation that the game would then refuse.
pub proof fn advice_can_be_flown(way: Route, journey: Journey) {
  require continues(way, journey) and not journey.is_home()
  claim journey.refusal(way.known_way[journey.flown.size].formation) is none
}

// A player who flies the advised V is still on that way, so the hints last all the way home.
pub proof fn advice_never_runs_out(way: Route, today: Journey, tomorrow: Journey) {
  require continues(way, today) and not today.is_home()
  require tomorrow.route == today.route

  spec formation = way.known_way[today.flown.size].formation
  claim if today.today() is some(weather)
      and tomorrow.flown == today.flown + [Leg { weather, formation }] {
    continues(way, tomorrow)
  }
}

// A way that has been saved is read back as the same way.
proof fn a_hinted_way_reads_back(days: [Words], way: Route, journey: Journey) {
  require continues(way, journey) and are_words_of(days, way.known_way)
  claim way_from(days, journey.route) == way

  spec hinted = Trip { days }.resume(journey.route)

  // Each day that's read back is the way's own, and the next is never refused, so all are read.
  prove every day in 0..hinted.flown.size { hinted.flown[day] == way.known_way[day] }
  if not hinted.is_home() { advice_can_be_flown(way, hinted) }
}

// The harm: a player flies a V that the old gander has hinted, after the same days, and he then
// can't see a way. `later` is the logbook at any time since, which has the hint's way until the
// weather changes, by the claims of `History.after`.
pub proof fn a_hinted_player_is_never_stranded(
  today: Journey,
  hinted: [List<Words>],
  number: Int,
  later: Logbook,
  course: Course,
  tomorrow: Journey,
) {
  require not today.is_home() and not tomorrow.is_home() and tomorrow.route == today.route
  require number >= 1

  claim if hint_for(today, hinted, number) returns some(given)
      and later.hinted_ways_on(course).has(words_of(given.way.known_way))
      and tomorrow.flown == today.flown + [given.way.known_way[today.flown.size]]
      and hint_for(tomorrow, later.hinted_ways_on(course), 1) returns next {
    next is not none
  }

  given = hint_for(today, hinted, number) else return
  a_hinted_way_reads_back(words_of(given.way.known_way), given.way, today)
}
