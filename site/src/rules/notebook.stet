// How many Vs each goose can lead, which geese are awkward, and the Vs that have been found.
import ./flock { Flock, formations_of }
import ./formation { Formation, Goose }
import ./logbook { Words }

const awkward_geese = 3

// `possible` is how many Vs the goose can lead with the accepted words.
pub data Tally { goose: Goose, possible: Int, is_awkward: Bool }

// These are in the order of the flock's name.
pub fn tallies_of(flock: Flock) -> List<Tally> {
  formations = formations_of(flock.words)

  // Each V is there both ways round.
  counts = flock.geese.map(goose => formations.count(it => it.leader == goose) / 2)
  List.filled_by(flock.geese.size, index => Tally {
    goose: flock.geese[index],
    possible: counts[index],
    is_awkward: rank_of(counts, index) < awkward_geese,
  })
}

// How many of the counts are smaller than this one, or are equal to it and come earlier.
fn rank_of(counts: [Int], index: Size) -> Int {
  own = counts[index]
  counts[..index].count(other => other <= own) + counts[index + 1..].count(other => other < own)
}

// The notebook's Vs that this goose leads, in alphabetical order.
pub fn found_for(flock: Flock, entries: [Words], goose: Goose) -> List<Formation> {
  // It shows no V but those in the notebook, and leaves out none that the goose can lead.
  claim every formation: Formation {
    result.has(formation)
      == (formation.leader == goose
        and flock.can_form(formation)
        and entries.has(Words.of(formation)))
  }

  var found = List<Formation>()
  for words in entries {
    if words.west.bytes.first() != goose { continue }
    found.push(words.formed_by(flock) else continue)
  }

  found.sorted_by(formation => (formation.word(:west), formation.word(:east)))
}
