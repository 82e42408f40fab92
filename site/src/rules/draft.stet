// The V that the player is putting together, and what each key or click does to it.
import ./formation { Formation, Goose, Place, Side, is_moved }

pub type Slip = already_placed(Goose) | arm_is_full | not_in_flock(Goose)

// New geese join the arm on this `side`.
pub data Draft { formation: Formation = Formation(), side: Side = :west }

// A click on a straggler puts it in the next place, and a click on any other goose takes it out.
pub fn Draft.pick(edit self, goose: Goose) {
  spec before = old @formation
  spec place = if before.place_of(goose) == :straggling {
    before.next_place(old @side)
  } else {
    :straggling
  }

  claim succeeds == before.has_room(goose, place)
  claim if succeeds {
    is_moved(before, @formation, goose, place)
  } else {
    identical(self, old self)
  }

  is_straggling = @formation.place_of(goose) == :straggling
  @move(goose, if is_straggling { @formation.next_place(@side) } else { :straggling })
}

// People spell the second word from its first letter, so typing the leader again begins that word.
pub fn Draft.type_letter(edit self, goose: Goose) {
  spec before = old @formation
  spec next = before.next_place(old @side)
  claim if fails { identical(self, old self) }
  claim if before.place_of(goose) == :straggling {
    succeeds == before.has_room(goose, next)
      and (fails or is_moved(before, @formation, goose, next))
  } else {
    identical(@formation, before)
  }

  match @formation.place_of(goose) {
    :straggling => @move(goose, @formation.next_place(@side))
    :lead if @is_empty(@side) => {}
    :lead if @is_empty(@side.other()) => @switch_side()
    else => fail Slip.already_placed(goose)
  }
}

pub fn Draft.move(edit self, goose: Goose, place: Place) {
  spec before = old @formation
  claim succeeds == before.has_room(goose, place)
  claim if succeeds {
    is_moved(before, @formation, goose, place)
  } else {
    identical(self, old self)
  }

  if not @formation.put(goose, place) { fail Slip.arm_is_full }
  if place is :arm(side, _) { @side = side }
}

// Takes out the last goose of this word, then those of the other, and then the leader.
pub fn Draft.erase(edit self) {
  if @is_empty(@side) {
    @side = if @is_empty(@side.other()) { :west } else { @side.other() }
  }

  goose = @formation.arm(@side).last() else @formation.leader else return
  _ = @formation.put(goose, :straggling)
}

pub fn Draft.switch_side(edit self) { @side = @side.other() }

// The word that was being spelled is still the one that's being spelled.
pub fn Draft.mirror(edit self) {
  claim every side: Side { @formation.word(side) == (old @formation).word(side.other()) }
  claim @formation.word(@side) == (old @formation).word(old @side)

  @formation = @formation.mirrored()
  @switch_side()
}

pub fn Draft.is_empty(self, side: Side) -> Bool { @formation.arm(side).is_empty() }
