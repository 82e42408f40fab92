// What's kept between visits, and shared by every tab: the chosen flock, and each flock's history.
import json { Json }
import ./course { Course }
import ./history { History }
import ./move { Move }
import ./notebook { lists, noting }
import ./route { Route }
import ./trip { Trip }
import ./words { Words }

// A history is spread over three maps, since saves gained its parts one release at a time. Each is
// keyed by the course's name. Only `keep` can change them.
pub type Logbook {
  pub readonly course: Course = :waypoints,
  trips: Map<Text, Trip> = Map(),
  notebooks: Map<Text, List<Words>> = Map(),
  hinted_ways: Map<Text, List<List<Words>>> = Map(),
}

pub Logbook is Json

pub fn Logbook.new() -> Logbook { Logbook {} }

pub fn Logbook.trip_on(self, course: Course) -> Trip { @trips.get(course.name) else Trip {} }

// An old save has no notebook, but has its days.
pub fn Logbook.notebook_on(self, course: Course) -> List<Words> {
  noting(@notebooks.get(course.name) else [], @trip_on(course).days)
}

// An old save has only the latest way, in its trip.
pub fn Logbook.hinted_ways_on(self, course: Course) -> List<List<Words>> {
  if @hinted_ways.get(course.name) is some(ways) { return ways }
  latest = @trip_on(course).hinted_days
  if latest.is_empty() { [] } else { [latest] }
}

fn Logbook.history_on(self, course: Course) -> History {
  History {
    trip: @trip_on(course),
    hinted_ways: @hinted_ways_on(course),
    notebook: @notebook_on(course),
  }
}

// Replaces the chosen flock's history.
fn Logbook.put(edit self, take history: History) {
  proved require every words in history.trip.days { lists(history.notebook, words) }
  claim @course == old @course and identical(@history_on(@course), old history)
  claim every course: Course {
    course == @course or identical(@history_on(course), (old self).history_on(course))
  }

  History { trip, hinted_ways, notebook } = take history
  @trips[@course.name] = trip
  @notebooks[@course.name] = notebook
  @hinted_ways[@course.name] = hinted_ways
}

// Saves a move. `seen` is the logbook that the player was looking at, and `route` its chosen
// flock's. Returns false, and changes nothing, if another tab has saved since.
pub fn Logbook.keep(edit self, seen: Logbook, route: Route, move: Move) -> Bool {
  claim result == (old self == seen or move is :choose_flock(_))
  claim if not result { identical(self, old self) }
  claim @course == if move is :choose_flock(chosen) { chosen } else { old @course }

  // No history changes but the one that the player was looking at, and that just as the move says.
  spec before = old self
  claim every course: Course {
    @history_on(course) == before.history_on(course)
      or (course == seen.course and before == seen and move is not :choose_flock(_))
  }

  claim if result and move is not :choose_flock(_) and @history_on(@course) returns kept {
    identical(kept, before.history_on(before.course).after(route, move))
  }

  // This replaces no history, so even a tab that has missed a save may do it.
  if move is :choose_flock(chosen) {
    @course = chosen
    return true
  }

  if self != seen { return false }
  @put(@history_on(@course).after(route, move))
  true
}

// Storage keeps the logbook as JSON.
pub proof fn a_logbook_reads_back(logbook: Logbook) {
  claim json.try_decode<Logbook>(json.encode(logbook)) == logbook
}
