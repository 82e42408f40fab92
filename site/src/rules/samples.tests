// Flocks and routes for the tests, worked out by hand.
import ./flock { Flock }
import ./formation { Formation }
import ./journey { Journey }
import ./outlook { Outlook }
import ./route { Leg, Route }
import ./trip { Trip }
import ./weather { Weather }
import ./words { Words }

pub fn waypoints() -> Flock {
  Flock.named("WAYPOINTS") else panic("its letters are different")
}

// Makes a V from text such as "WASP WIN".
pub fn v(words: Str) -> Formation {
  (west, east) = words.cut(' ')
  Formation.spelling(west, east else "") else panic("{words} makes no V")
}

pub fn leg(weather: Weather, words: Str) -> Leg { Leg { weather, formation: v(words) } }

pub fn ten_legs() -> List<Leg> {
  [
    leg(:calm, "SPINY STOW"),
    leg(:west_wind, "WON WAITS"),
    leg(:headwind, "TIPSY TOWN"),
    leg(:thermals, "YAWNS YIP"),
    leg(:east_wind, "NASTY NOW"),
    leg(:tailwind, "POINTS PAW"),
    leg(:thermals, "OATS OWN"),
    leg(:thermals, "SOAP STY"),
    leg(:tailwind, "ANY ATOP"),
    leg(:tailwind, "ION ITS"),
  ]
}

// Those legs as a save would have them.
pub fn known_days() -> List<Words> {
  ten_legs().map(leg => Words { west: leg.formation.word(:west), east: leg.formation.word(:east) })
}

pub fn ten_day_route() -> Route {
  Route.checked(waypoints(), ten_legs()) else panic("these legs keep the rules")
}

// The journey once these Vs have been flown.
pub fn after(route: Route, days: [Str]) -> Journey { flying(route, days.map(words => v(words))) }

// The ten-day route, with this many days of its known way flown.
pub fn after_known(days: Size) -> Journey {
  flying(ten_day_route(), ten_legs()[..days].map(leg => leg.formation))
}

pub fn today_of(journey: Journey) -> Outlook { Outlook(journey, Trip {}, 0) }

fn flying(route: Route, days: [Formation]) -> Journey {
  var journey = Journey(route)
  for day, formation in days {
    journey.fly(formation) catch _ { panic("day {day + 1} was refused") }
  }

  journey
}

const wasteful_text: Str = embed "wasteful_days.txt"

// On the first route of WAYPOINTS, the sixth of these loses the way, and the eighth grounds the
// flock. They're in a file so that the scripts in test/ can read them too.
pub const wasteful_days: [Str] = wasteful_text.lines()

// On the first route of NIGHTJARS, the search finds a way after these, but not after the next day
// of that way, which is IT INS.
pub const narrow_days: [Str] = ["TIN TAG", "RIG RANTS", "AIR AS", "SIN SAT"]
