// The Vs that have been found, how many each goose can lead, and which geese are awkward.
import ./flock { Flock, formations_of }
import ./formation { Formation, Goose }
import ./words { Words }

const awkward_geese = 3

// A V and its mirror count as one.
pub fn lists(entries: [Words], words: Words) -> Bool {
  entries.has(words) or entries.has(Words { west: words.east, east: words.west })
}

pub spec fn has_no_repeats(entries: [Words]) -> Bool {
  every at in 0..entries.size { not lists(entries[..at], entries[at]) }
}

// The entries, and after them whichever of the found Vs they lack.
pub fn noting(entries: [Words], found: [Words]) -> List<Words> {
  claim every words: Words {
    lists(result, words) == (lists(entries, words) or lists(found, words))
  }

  claim if has_no_repeats(entries) { has_no_repeats(result) }
  claim if every words in found { lists(entries, words) } { result == entries }

  var noted: List<Words> = entries
  for words in found {
    if not lists(noted, words) { noted.push(words) }
  }

  noted
}

// `possible` is how many Vs the goose can lead with the accepted words.
pub data Tally { goose: Goose, possible: Int, is_awkward: Bool }

// These are in the order of the flock's name.
pub fn tallies_of(flock: Flock) -> List<Tally> {
  formations = formations_of(flock.words)

  // Each V is there both ways round.
  counts = flock.geese.map(goose => formations.count(it => it.leader == goose) / 2)
  List.filled_by(flock.geese.size, index => Tally {
    goose: flock.geese[index],
    possible: counts[index],
    is_awkward: rank_of(counts, index) < awkward_geese,
  })
}

// How many of the counts are smaller than this one, or are equal to it and come earlier.
fn rank_of(counts: [Int], index: Size) -> Int {
  own = counts[index]
  counts[..index].count(other => other <= own) + counts[index + 1..].count(other => other < own)
}

// The notebook's Vs that this goose leads, in alphabetical order.
pub fn found_for(flock: Flock, entries: [Words], goose: Goose) -> List<Formation> {
  // It shows no V but those in the notebook, and leaves out none that the goose can lead.
  claim every formation: Formation {
    result.has(formation)
      == (formation.leader == goose
        and flock.can_form(formation)
        and entries.has(Words.of(formation)))
  }

  var found = List<Formation>()
  for words in entries {
    if words.west.bytes.first() != goose { continue }
    found.push(words.formed_by(flock) else continue)
  }

  found.sorted_by(formation => (formation.word(:west), formation.word(:east)))
}
