// A V of geese: who leads, who flies in each arm, and who straggles.

// A goose is known by its letter, since no flock has a letter twice.
pub type Goose = u8 where 'A' <= it <= 'Z'

// The flock flies south, so one arm is on its west side and the other on its east.
pub type Side = west | east

// Rank 0 is right behind the leader.
pub type Place = lead | arm(side: Side, rank: Size) | straggling

// With the leader, a full arm spells a word of six letters.
pub const arm_length = 5

// This may be only half built. The leader is kept apart from the arms, and begins both words.
pub type Formation {
  pub readonly leader: Goose?,
  pub readonly west: List<Goose>,
  pub readonly east: List<Goose>,
}
  // No goose ever has two places.
  claim every goose: Goose {
    (if @leader == goose { 1 } else { 0 })
        + @west.count(other => other == goose)
        + @east.count(other => other == goose)
      <= 1
  }
  claim @west.size <= arm_length and @east.size <= arm_length

pub fn Side.other(self) -> Side {
  claim result != self

  if self == :west { :east } else { :west }
}

pub fn letter(goose: Goose) -> Text { "{Char(goose)}" }

pub fn Formation.new() -> Formation { Formation { leader: none, west: [], east: [] } }

pub spec fn Formation.spells(self, west_word: Str, east_word: Str) -> Bool {
  @leader is not none and @word(:west) == west_word and @word(:east) == east_word
}

// Returns none unless the words begin with the same letter, and repeat no other.
pub fn Formation.spelling(west_word: Str, east_word: Str) -> Formation? {
  claim if result is some(spelled) { spelled.spells(west_word, east_word) }

  // If any V spells these words, it's the result.
  claim every wanted: Formation {
    if wanted.spells(west_word, east_word) { result == wanted }
  }

  west = try geese_of(west_word)
  east = try geese_of(east_word)
  leader = try west.first()
  if east.first() != leader or max(west.size, east.size) > 1 + arm_length { return none }

  geese = west + east[1..]
  if geese.any(goose => geese.count(other => other == goose) > 1) { return none }
  Formation { leader, west: west[1..], east: east[1..] }
}

// Returns none unless every letter is a capital.
pub fn geese_of(word: Str) -> List<Goose>? {
  claim (result is not none) == every byte in word.bytes { 'A' <= byte <= 'Z' }
  claim if result is some(geese) { geese == word.bytes }

  var geese = List<Goose>()
  for byte in word.bytes { geese.push(try Goose.of(byte)) }
  geese
}

pub fn Formation.arm(self, side: Side) -> [Goose] {
  if side == :west { @west } else { @east }
}

// An arm spells nothing until there's a leader.
pub fn Formation.word(self, side: Side) -> Text {
  claim result.bytes == if @leader is some(leader) { [leader] + @arm(side) } else { [] }

  leader = @leader else return ""
  var word = ""
  word.push(leader)
  for rank, goose in @arm(side) {
    invariant word.bytes == [leader] + @arm(side)[..rank]

    word.push(goose)
  }

  word
}

pub fn Formation.place_of(self, goose: Goose) -> Place {
  claim match result {
    :lead => @leader == goose
    :arm(side, rank) => @arm(side).get(rank) == goose
    :straggling => @leader != goose and not @west.has(goose) and not @east.has(goose)
  }

  claim if @leader == goose { result == :lead }
  claim every side: Side {
    every rank, other in @arm(side) { other != goose or result == :arm(side, rank) }
  }

  if @leader == goose { return :lead }
  if @west.find(goose) is some(rank) { return :arm(:west, rank) }
  if @east.find(goose) is some(rank) { return :arm(:east, rank) }
  :straggling
}

// Where the next letter of this side's word goes.
pub fn Formation.next_place(self, side: Side) -> Place {
  claim match result {
    :lead => @leader is none
    :arm(its_side, rank) => its_side == side and rank + 1 == @word(side).size
    :straggling => false
  }

  if @leader is none { :lead } else { :arm(side, @arm(side).size) }
}

pub spec fn Formation.arm_without(self, side: Side, goose: Goose) -> [Goose] {
  @arm(side).filter(other => other != goose)
}

// Only an arm can be full, and a goose that's in it already can always change places.
pub spec fn Formation.has_room(self, goose: Goose, place: Place) -> Bool {
  :arm(side, _) = place else return true
  @arm_without(side, goose).size < arm_length
}

// The goose is where it was asked to be, or at the end of an arm that doesn't reach that far. The
// others keep their arms and their order, and another leader stays unless it has been replaced.
pub spec fn is_moved(before: Formation, after: Formation, goose: Goose, place: Place) -> Bool {
  is_there = match place {
    :arm(side, rank) => after.place_of(goose) is :arm(its_side, its_rank)
      and its_side == side
      and its_rank == min(rank, before.arm_without(side, goose).size)
    else => after.place_of(goose) == place
  }

  is_there
    and (every side: Side {
      after.arm_without(side, goose) == before.arm_without(side, goose)
    })
    and (place == :lead
      or after.leader == if before.leader == goose { none } else { before.leader })
}

// Moves a goose from wherever it is. An arm closes up behind a goose that leaves it, and makes room
// for one that joins it, and a leader that's replaced straggles. Returns false if the arm is full.
pub fn Formation.put(edit self, goose: Goose, place: Place) -> Bool {
  claim result == (old self).has_room(goose, place)
  claim if result { is_moved(old self, self, goose, place) } else { identical(self, old self) }

  var leader = @leader
  if leader == goose { leader = none }
  var west = @west.filter(other => other != goose)
  var east = @east.filter(other => other != goose)
  spec (west_rest, east_rest) = (west, east)
  match place {
    :lead => leader = goose
    :arm(:west, rank) => west.insert(min(rank, west.size), goose)
    :arm(:east, rank) => east.insert(min(rank, east.size), goose)
    :straggling => {}
  }

  prove west.filter(other => other != goose) == west_rest
  prove east.filter(other => other != goose) == east_rest
  if west.size > arm_length or east.size > arm_length { return false }
  self = Formation { leader, west, east }
  true
}

// The same two words, each in the other's arm.
pub fn Formation.mirrored(take self) -> Formation {
  claim every side: Side { result.word(side) == (old self).word(side.other()) }
  claim every goose: Goose {
    result.place_of(goose) == match (old self).place_of(goose) {
      :arm(side, rank) => :arm(side.other(), rank)
      place => place
    }
  }

  Formation { leader: @leader, west: @east, east: @west }
}
