// Nine geese, and the built-in words that they can spell.
import ./formation { Formation, Goose, Side, geese_of }

pub const flock_size = 9

// Both lists are accepted, but a route or a hint never depends on a rare word if it can help it.
const everyday_text: Str = embed "everyday_words.txt"
const rare_text: Str = embed "rare_words.txt"

pub type Flock {
  pub readonly geese: List<Goose>,
  pub readonly everyday_words: List<Text>,
  // All the words that are accepted, in alphabetical order.
  pub readonly words: List<Text>,
}
  claim @geese.size == flock_size
  // A goose is known by its letter, so two with the same letter would share a place and an energy.
  claim every later in 0..@geese.size { not @geese[..later].has(@geese[later]) }
  // A leader alone is never a word, so the two words of a V always differ.
  claim every word in @words { word.size >= 2 }

// Returns none unless the name is nine different capital letters.
pub fn Flock.named(name: Str) -> Flock? {
  claim if result is some(flock) { flock.geese == name.bytes }

  geese = try geese_of(name)
  if geese.size != flock_size or Set.of(geese).size != flock_size { return none }

  everyday_words = spelled_from(name, everyday_text)
  words = (everyday_words + spelled_from(name, rare_text)).sorted()
  Flock { geese, everyday_words, words }
}

fn spelled_from(letters: Str, text: Str) -> List<Text> {
  claim every word in result { word.size >= 2 }

  var words = List<Text>()
  for line in text.lines() {
    for word in line.split(' ') {
      if word.size >= 2 and word.bytes.all(byte => letters.bytes.has(byte)) { words.push(word) }
    }
  }

  words
}

// Whether these geese spell two built-in words. Until there's a leader, they spell nothing.
pub fn Flock.can_form(self, formation: Formation) -> Bool {
  leader = formation.leader else return false
  @geese.has(leader) and @can_spell(formation, :west) and @can_spell(formation, :east)
}

fn Flock.can_spell(self, formation: Formation, side: Side) -> Bool {
  formation.arm(side).all(goose => @geese.has(goose)) and @words.has(formation.word(side))
}

// A leader alone is left out, since that's the one V whose two words could be the same.
pub spec fn is_made_of(formation: Formation, words: [Text]) -> Bool {
  formation.leader is not none
    and not formation.west.is_empty()
    and every side: Side { words.has(formation.word(side)) }
}

// Every V that can be made of these words, each way round.
pub fn formations_of(words: [Text]) -> List<Formation> {
  claim every wanted: Formation {
    if is_made_of(wanted, words) { result.has(wanted) }
  }

  var formations = List<Formation>()
  for i, west in words {
    invariant every wanted: Formation {
      if is_made_of(wanted, words[..i]) { formations.has(wanted) }
    }

    for j, east in words[..i] {
      invariant every wanted: Formation {
        if is_made_of(wanted, words[..i]) { formations.has(wanted) }
      }

      invariant every wanted: Formation {
        every other in words[..j] {
          if wanted.spells(west, other) or wanted.spells(other, west) { formations.has(wanted) }
        }
      }

      if not share_only_the_leader(west, east) { continue }
      formation = Formation.spelling(west, east) else continue
      formations.push(formation.mirrored())
      formations.push(formation)
    }

    // No V pairs a word with itself, so the earlier words were all that this one needed.
    prove every wanted: Formation {
      if is_made_of(wanted, words[..i + 1]) { formations.has(wanted) }
    } by {
      the_words_differ(wanted)
    }
  }

  formations
}

proof fn the_words_differ(formation: Formation) {
  claim if formation.leader is not none and not formation.west.is_empty() {
    formation.word(:west) != formation.word(:east)
  }
}

// This is much quicker than finding out by building the V.
fn share_only_the_leader(west: Str, east: Str) -> Bool {
  claim every formation: Formation {
    if formation.spells(west, east) or formation.spells(east, west) { result }
  }

  west[0] == east[0] and not west.bytes[1..].any(byte => east.bytes.has(byte))
}
