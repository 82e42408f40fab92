// Hints: a way home from wherever the player has got to.
import ./flock { formations_of }
import ./journey { Journey }
import ./route { Route }
import ./search { Search }

const search_width = 60

// Whether this route has the journey's geese and weather, and its known way begins with the days
// that have been flown.
pub fn continues(way: Route, journey: Journey) -> Bool {
  way.flock == journey.route.flock
    and way.days() == journey.route.days()
    and List
      .filled_by(way.days(), day => day)
      .all(day => way.weather(day) == journey.route.weather(day))
    and way.known_way[..journey.flown.size] == journey.flown
}

// Returns a route whose known way goes on from here. The search is fallible, so a way that it has
// found once is passed back as `earlier`, and a player who follows it is never left stranded.
pub fn way_on(journey: Journey, earlier: Route?) -> Route? {
  claim if result is some(way) { continues(way, journey) }
  claim if journey.flown.is_empty() { result is not none }

  if continues(journey.route, journey) { return journey.route }
  if earlier is some(way) and continues(way, journey) { return way }

  flock = journey.route.flock
  way = try (search_with(flock.everyday_words, journey) else search_with(flock.words, journey))
  if continues(way, journey) { way } else { none }
}

fn search_with(words: [Text], journey: Journey) -> Route? {
  search = Search { formations: formations_of(words), width: search_width }
  ahead = journey.route.known_way[journey.flown.size..].map(leg => leg.weather)
  Route.checked(journey.route.flock, try search.way_home(journey.route.flock, journey.flown, ahead))
}

// The journey as it stood on the latest day from which a way home can be found.
pub fn last_hopeful(journey: Journey, earlier: Route?) -> Journey {
  for days in reverse 1..=journey.flown.size {
    rewound = journey.rewound_to(days)
    if way_on(rewound, earlier) is not none { return rewound }
  }

  journey.rewound_to(0)
}

// Whether every V that these geese can spell would be refused today.
pub fn is_grounded(journey: Journey) -> Bool {
  not journey.is_home()
    and formations_of(journey.route.flock.words).all(it => journey.refusal(it) is not none)
}

// Advice is never a formation that the game would then refuse.
pub proof fn advice_can_be_flown(way: Route, journey: Journey) {
  require continues(way, journey) and not journey.is_home()
  claim journey.refusal(way.known_way[journey.flown.size].formation) is none
}
