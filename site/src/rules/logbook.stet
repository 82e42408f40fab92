// What's kept between visits.
import json { Json }
import ./course { Course }
import ./notebook { has_no_repeats, lists, noting }
import ./trip { Trip }
import ./words { Words }

// The maps are keyed by the course's name. They're private, so that only `keep` can change them.
pub type Logbook {
  pub course: Course = :waypoints,
  trips: Map<Text, Trip> = Map(),
  notebooks: Map<Text, List<Words>> = Map(),
  hinted_ways: Map<Text, List<List<Words>>> = Map(),
}

pub Logbook is Json

pub fn Logbook.new() -> Logbook { Logbook {} }

pub fn Logbook.trip_on(self, course: Course) -> Trip { @trips.get(course.name) else Trip {} }

// Every V that this flock has flown or planned. An old save has no notebook, but has its days.
pub fn Logbook.notebook_on(self, course: Course) -> List<Words> {
  noting(@notebooks.get(course.name) else [], @trip_on(course).days)
}

// The days of every way that has been hinted in this flock's weather, with the latest first. An old
// save has only its trip's.
pub fn Logbook.hinted_ways_on(self, course: Course) -> List<List<Words>> {
  if @hinted_ways.get(course.name) is some(ways) { return ways }
  latest = @trip_on(course).hinted_days
  if latest.is_empty() { [] } else { [latest] }
}

fn putting_first(latest: List<Words>, ways: [List<Words>]) -> List<List<Words>> {
  claim every days: List<Words> {
    result.has(days) == (ways.has(days) or (days == latest and not latest.is_empty()))
  }

  claim latest.is_empty() or result.first() == latest

  if latest.is_empty() { return ways }
  [latest] + ways.filter(days => days != latest)
}

// Saves the chosen course's trip. `seen` is the logbook as it was shown when the player acted, and
// if another tab has changed it since, this returns false.
pub fn Logbook.keep(edit self, seen: Logbook, trip: Trip) -> Bool {
  claim result == (old self == seen)
  claim @course == old @course
  claim if not result { identical(self, old self) }

  // The trip is saved as it's given, but for the best score and the help that it inherits.
  spec replaced = seen.trip_on(seen.course)
  claim if result {
    @trip_on(@course) == Trip {
      ..trip,
      was_helped: trip.was_helped or (replaced.was_helped and trip.seed == replaced.seed),
      best: max(trip.best, replaced.best),
    }
  }

  // No journey is replaced but the one that the player was looking at, and no best score is
  // lowered.
  claim every course: Course {
    spec before = (old self).trip_on(course)
    (@trip_on(course) == before or (course == seen.course and before == seen.trip_on(course)))
      and @trip_on(course).best >= before.best
  }

  // Whatever is saved, help isn't forgotten while the weather stays the same.
  claim every course: Course {
    spec before = (old self).trip_on(course)
    if before.was_helped and @trip_on(course).seed == before.seed { @trip_on(course).was_helped }
  }

  // Nor is any way that has been hinted.
  claim every course: Course {
    @trip_on(course).seed != (old self).trip_on(course).seed
      or every days in (old self).hinted_ways_on(course) { @hinted_ways_on(course).has(days) }
  }

  // The trip's own way joins them, and in new weather it's the only one.
  claim if result {
    every days in @hinted_ways_on(@course) {
      days == trip.hinted_days
        or (trip.seed == replaced.seed and (old self).hinted_ways_on(@course).has(days))
    }
  }

  claim if result and not trip.hinted_days.is_empty() {
    @hinted_ways_on(@course).first() == trip.hinted_days
  }

  // A notebook loses nothing, lists no V twice, and gains just the days and plans that are saved.
  claim every course: Course {
    spec (before, after) = ((old self).notebook_on(course), @notebook_on(course))
    spec is_saved = result and course == @course
    (not has_no_repeats(before) or has_no_repeats(after)) and every words: Words {
      lists(after, words)
        == (lists(before, words) or (is_saved and lists(trip.days + trip.plans.values(), words)))
    }
  }

  if self != seen { return false }
  @notebooks[@course.name] = noting(@notebook_on(@course), trip.days + trip.plans.values())
  earlier = @trip_on(@course)
  was_helped = trip.was_helped or (earlier.was_helped and trip.seed == earlier.seed)
  ways = if trip.seed == earlier.seed { @hinted_ways_on(@course) } else { [] }
  @hinted_ways[@course.name] = putting_first(trip.hinted_days, ways)
  @trips[@course.name] = Trip { ..trip, was_helped, best: max(trip.best, earlier.best) }
  true
}

// Storage keeps the logbook as JSON.
pub proof fn a_logbook_reads_back(logbook: Logbook) {
  claim json.try_decode<Logbook>(json.encode(logbook)) == logbook
}
