// Looks for formations that bring a flock home, by a beam search: after each day, only the most
// promising trails are followed further. It can miss a way, and nothing relies on its being right,
// since `Route.checked` judges whatever it finds.
import ./flock { Flock, flock_size }
import ./formation { Formation }
import ./route { Leg, energy_after, has_led }
import ./weather { Weather }

// `width` is how many trails are followed, and `reserve` is the least energy that a goose may have.
pub data Search { formations: List<Formation>, width: Size, reserve: Int = 1 }

// A formation in one kind of weather. Geese are numbered by their order in the flock.
data Move { formation: Size, leader: Size, changes: List<Int> }

data Trail { energies: List<Int>, has_led: List<Bool>, formations: List<Size> }
data Step { trail: Size, move: Size, promise: Int }

// About what a goose that has yet to lead will have to spend on it.
const cost_of_leading = 5

// Returns `flown`, followed by a leg for each day of `ahead`.
pub fn Search.way_home(self, flock: Flock, flown: [Leg], ahead: [Weather]) -> List<Leg>? {
  claim if result is some(legs) {
    legs.size == flown.size + ahead.size
      and every day, weather in ahead { legs[flown.size + day].weather == weather }
  }

  moves = Weather.all.map(weather => moves_in(weather, flock, @formations))
  awkwardness = awkwardness_of(moves[Int(Weather.calm)])
  var trails: List<Trail> = [
    Trail {
      energies: flock.geese.map(goose => energy_after(flown, goose)),
      has_led: flock.geese.map(goose => has_led(flown, goose)),
      formations: [],
    },
  ]
  for day, weather in ahead {
    todays = moves[Int(weather)]
    steps = @best_steps(trails, todays, awkwardness, ahead.size - day - 1)
    trails = steps.map(step => trails[step.trail].followed_by(todays[step.move]))
  }

  best = try trails.first()
  flown + List.filled_by(ahead.size, day => {
    Leg { weather: ahead[day], formation: @formations[best.formations[day]] }
  })
}

fn moves_in(weather: Weather, flock: Flock, formations: [Formation]) -> List<Move> {
  var moves = List<Move>()
  for index, formation in formations {
    leader = flock.geese.find(formation.leader else continue) else continue
    changes = flock.geese.map(goose => weather.change(formation.place_of(goose)))
    moves.push(Move { formation: index, leader, changes })
  }

  moves
}

// How much the flock loses by each goose's best V, beside the best of all. Without this, the search
// would put off the awkward letters until it was too late.
fn awkwardness_of(moves: [Move]) -> List<Int> {
  best = moves.map(move => move.changes.sum()).max() else 0
  List.filled_by(flock_size, goose => {
    best - (moves.filter(move => move.leader == goose).map(move => move.changes.sum()).max() else 0)
  })
}

// The most promising steps come first. Two that promise the same are nearly always the same flock
// by another path, so only one is kept.
fn Search.best_steps(
  self,
  trails: [Trail],
  moves: [Move],
  awkwardness: [Int],
  days_after: Int,
) -> List<Step> {
  var best = List<Step>()
  for trail_index, trail in trails {
    has_spare_day = trail.has_led.count(led => not led) <= days_after
    for move_index, move in moves {
      if trail.has_led[move.leader] and not has_spare_day { continue }
      promise = trail.promise_after(move, awkwardness, @reserve) else continue
      at = best.partition_point(step => step.promise > promise)
      if at >= @width or best.get(at)?.promise == promise { continue }
      best.insert(at, Step { trail: trail_index, move: move_index, promise })
      best.truncate(@width)
    }
  }

  best
}

// Returns none if a goose would fall below the reserve.
fn Trail.promise_after(self, move: Move, awkwardness: [Int], reserve: Int) -> Int? {
  var promise = 0
  for goose in 0..flock_size {
    energy = @energies[goose] + move.changes[goose]
    if energy < reserve { return none }
    promise += if @has_led[goose] or goose == move.leader {
      worth(energy)
    } else {
      worth(energy - cost_of_leading) - awkwardness[goose] * worth_of_a_point
    }
  }

  promise
}

// Energy is worth more to a tired goose than to a fresh one. This is its worth to one with 5 or 6.
const worth_of_a_point = 100

fn worth(energy: Int) -> Int { -12_000 / (energy + cost_of_leading) }

fn Trail.followed_by(self, move: Move) -> Trail {
  Trail {
    energies: List.filled_by(flock_size, goose => @energies[goose] + move.changes[goose]),
    has_led: List.filled_by(flock_size, goose => @has_led[goose] or goose == move.leader),
    formations: @formations + [move.formation],
  }
}
