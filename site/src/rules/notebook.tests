import ./course { Course }
import ./samples { v, waypoints }

fn awkward(course: Course) -> Text {
  tallies_of(course.flock())
    .filter(tally => tally.is_awkward)
    .map(tally => "{Char(tally.goose)}")
    .join("")
}

expect awkward(:waypoints) == "YOI" and awkward(:lakefront) == "KRN"

test "each goose's count is the pairs of words that share only its letter" {
  flock = each(Course.all).flock()
  tallies = tallies_of(flock)
  for tally in tallies {
    words = flock.words.filter(word => word[0] == tally.goose)
    pairs = words.sum(first => {
      words.count(second => {
        first < second and Set.of(concat([first, second])).size == first.size + second.size - 1
      })
    })

    expect tally.possible == pairs
  }

  expect tallies.map(tally => tally.goose) == flock.geese
  expect tallies.sorted_by(tally => tally.possible).map(tally => tally.is_awkward)
    == List.filled_by(9, rank => rank < 3)
}

test "a tie goes to the earlier goose" {
  counts = [5, 2, 5, 9, 5, 0]
  expect List.filled_by(6, index => rank_of(counts, index)) == [2, 1, 3, 5, 4, 0]
}

test "a goose's Vs are sorted, and leave out any that the flock can't make" {
  entries = [("WON", "WASP"), ("TOP", "TAN"), ("WASP", "WIN"), ("WSAP", "WIN"), ("", "")].map(
    ((west, east)) => Words { west, east }
  )
  expect found_for(waypoints(), entries, 'W') == [v("WASP WIN"), v("WON WASP")]
}
