// A V of geese: who leads, who flies in each arm, and who straggles.

// A goose is known by its letter, since no flock has a letter twice.
pub type Goose = u8 where 'A' <= it <= 'Z'

// The flock flies south, so one arm is on its west side and the other on its east.
pub type Side = west | east

// Rank 0 is right behind the leader.
pub type Place = lead | arm(side: Side, rank: Size) | straggling

// With the leader, a full arm spells a word of six letters.
pub const arm_length = 5

// This may be only half built. The leader is kept apart from the arms, and begins both words.
pub type Formation {
  pub readonly leader: Goose?,
  pub readonly west: List<Goose>,
  pub readonly east: List<Goose>,
}
  // No goose ever has two places.
  claim every goose: Goose {
    (if @leader == goose { 1 } else { 0 })
        + @west.count(other => other == goose)
        + @east.count(other => other == goose)
      <= 1
  }
  claim @west.size <= arm_length and @east.size <= arm_length

pub fn Side.other(self) -> Side {
  if self == :west { :east } else { :west }
}

pub fn letter(goose: Goose) -> Text { "{Char(goose)}" }

pub fn Formation.new() -> Formation { Formation { leader: none, west: [], east: [] } }

// Returns none unless the words begin with the same letter, and repeat no other.
pub fn Formation.spelling(west_word: Str, east_word: Str) -> Formation? {
  var formation = Formation()
  _ = formation.put(try Goose.of(try west_word.bytes.first()), :lead)
  for (side, word) in [(Side.west, west_word), (Side.east, east_word)] {
    for byte in word.bytes[min(1, word.size)..] {
      _ = formation.put(try Goose.of(byte), formation.next_place(side))
    }
  }

  if formation.word(:west) != west_word or formation.word(:east) != east_word { return none }
  formation
}

pub fn Formation.arm(self, side: Side) -> [Goose] {
  if side == :west { @west } else { @east }
}

// An arm spells nothing until there's a leader.
pub fn Formation.word(self, side: Side) -> Text {
  claim result.bytes == if @leader is some(leader) { [leader] + @arm(side) } else { [] }

  leader = @leader else return ""
  var word = ""
  word.push(leader)
  for rank, goose in @arm(side) {
    invariant word.bytes == [leader] + @arm(side)[..rank]

    word.push(goose)
  }

  word
}

pub fn Formation.place_of(self, goose: Goose) -> Place {
  claim match result {
    :lead => @leader == goose
    :arm(side, rank) => @arm(side).get(rank) == goose
    :straggling => @leader != goose and not @west.has(goose) and not @east.has(goose)
  }

  if @leader == goose { return :lead }
  if @west.find(goose) is some(rank) { return :arm(:west, rank) }
  if @east.find(goose) is some(rank) { return :arm(:east, rank) }
  :straggling
}

// Where the next letter of this side's word goes.
pub fn Formation.next_place(self, side: Side) -> Place {
  if @leader is none { :lead } else { :arm(side, @arm(side).size) }
}

// Moves a goose from wherever it is. An arm closes up behind a goose that leaves it, and makes room
// for one that joins it, and a leader that's replaced straggles. Returns false if the arm is full.
pub fn Formation.put(edit self, goose: Goose, place: Place) -> Bool {
  claim if not result { identical(self, old self) }

  var leader = @leader
  if leader == goose { leader = none }
  var west = @west.filter(other => other != goose)
  var east = @east.filter(other => other != goose)
  match place {
    :lead => leader = goose
    :arm(:west, rank) => west.insert(min(rank, west.size), goose)
    :arm(:east, rank) => east.insert(min(rank, east.size), goose)
    :straggling => {}
  }

  if west.size > arm_length or east.size > arm_length { return false }
  self = Formation { leader, west, east }
  true
}

// The same two words, each in the other's arm.
pub fn Formation.mirrored(take self) -> Formation {
  Formation { leader: @leader, west: @east, east: @west }
}
