// A V as it's saved: just its two words.
import json { Json }
import ./flock { Flock }
import ./formation { Formation }
import ./route { Leg }

pub data Words is Json { west: Text, east: Text }

pub spec fn are_words_of(days: [Words], legs: [Leg]) -> Bool {
  days.size == legs.size
    and every day, leg in legs { leg.formation.spells(days[day].west, days[day].east) }
}

pub fn Words.of(formation: Formation) -> Words {
  Words { west: formation.word(:west), east: formation.word(:east) }
}

// Returns none unless these are two of the flock's words, and make a V.
pub fn Words.formed_by(self, flock: Flock) -> Formation? {
  claim if result is some(formation) { flock.can_form(formation) and Words.of(formation) == self }
  claim every formation: Formation {
    if flock.can_form(formation) and Words.of(formation) == self { result == formation }
  }

  formation = try Formation.spelling(@west, @east)
  if flock.can_form(formation) { formation } else { none }
}

pub fn words_of(legs: [Leg]) -> List<Words> { legs.map(leg => Words.of(leg.formation)) }
