import ./course { Course }
import ./samples { after, after_known, ten_day_route, ten_legs, today_of, v }
import ./trip { Trip }

// What's said when these letters are typed, after some days of the sample route's known way.
fn said(days: Size, letters: Str) -> Text {
  var draft = Draft {}
  for byte in letters.bytes {
    draft.type_letter(Goose.of(byte) else panic("it's no letter")) catch slip {
      return remark_on_slip(slip).text
    }
  }

  remark_on(today_of(after_known(days)), draft).text
}

test "the coach follows the spelling of two words" {
  expect said(0, "").starts_with("Spell two words that begin with the same goose.")
  expect said(1, "") == "Choose a goose to lead. Click one, or type its letter."
  expect said(0, "W") == "Spell a word from W along the west arm."
  expect said(0, "WA") == "WA isn't a word yet."
  expect said(0, "WT") == "No word that these geese know begins WT."
  expect said(0, "WASP") == "WASP is a word. Make it longer, or start the next."
  expect said(0, "POINTS") == "POINTS is a word. Start the next."
  expect said(0, "WASPW") == "Spell a word from W along the east arm."
  expect said(0, "WASPWIS") == "S has a place already. Only the leader is in both words."
  expect said(0, "POINTSA") == "That arm is full. A word has six letters at most."
  expect said(0, "WASPWIN") == "Two good words. Ready to fly!"
  expect said(0, "WTWIN") == "No word that these geese know begins WT."
}

test "the coach suggests a longer word exactly when another goose can be typed" {
  journey = Journey(each(Course.all).route(1))
  for word in journey.route.flock.words {
    draft = Draft { formation: v("{word} {word[..1]}") }
    has_room = journey.route.flock.geese.any(goose => {
      var longer = copy draft
      longer.type_letter(goose) catch _ { return false }
      longer.formation != draft.formation
    })

    expect remark_on(today_of(journey), draft).text.contains("longer") == has_room
  }
}

test "a leader that won't do is pointed out before any word is spelled" {
  expect said(1, "S") == "S is too tired to lead today."
  expect said(8, "") == "No days to spare: A or I must lead today."
  expect said(8, "S") == "No days to spare: A or I must lead today."
  expect said(8, "A") == "Spell a word from A along the west arm."
}

// S and T have 1 each. A straggler loses 1 in the east wind, and T gains 1 in the lee.
test "a follower that would wear out is named" {
  journey = after(ten_day_route(), ["SPINY STOW", "WASP WIN", "TAP TIN", "YAP YIN"])
  expect remark_on(today_of(journey), Draft { formation: v("NOT NAP") }).text
    == "That would wear out S. Try other places."
}

// What's said of a V some days ahead, where the sample's known way is planned up to `planned_to`.
fn said_ahead(today: Size, ahead: Size, planned_to: Size, words: Str) -> Text {
  journey = after_known(today)
  var trip = Trip {}
  for day in today..planned_to {
    trip = trip.after_leaving(journey.route, day, ten_legs()[day].formation)
  }

  formation = if words.is_empty() { Formation() } else { v(words) }
  remark_on(Outlook(journey, trip, ahead), Draft { formation }).text
}

test "a later day is judged after the plans before it, and is called by its number" {
  expect said_ahead(0, 1, 1, "WASP WIN") == "Two good words. Pencil them in!"
  expect said_ahead(0, 1, 1, "SO SAT") == "S is too tired to lead on day 2."
  expect said_ahead(6, 2, 8, "") == "No days to spare: A or I must lead on day 9."
  expect said_ahead(6, 2, 8, "SO SAT") == "No days to spare: A or I must lead on day 9."
}

test "a leader that's both too tired and out of turn is told one today, and the other in a plan" {
  route = Course.waypoints.route(1)
  draft = Draft { formation: v("WASP WIN") }
  trip = Trip {}.after_flying(route, draft.formation).after_leaving(route, 1, draft.formation)
  ahead = Outlook(trip.resume(route), trip, 1)
  expect remark_on(ahead, draft).text == "W is too tired to lead on day 3."
  expect remark_on(today_of(ahead.settled), draft).text
    == "No days to spare: A, Y, P, O, I, N, T or S must lead today."
}

test "on an unchecked day, the coach follows the spelling and names the first day to settle" {
  expect said_ahead(0, 3, 0, "") == "Choose a goose to lead. Unchecked: settle day 1 first."
  expect said_ahead(0, 3, 1, "SO SAT") == "Both arms are words. Unchecked: settle day 2 first."
  expect said_ahead(4, 3, 6, "WA W") == "WA isn't a word yet. Unchecked: settle day 7 first."
}

test "a good V on the last day is told its landing, and an unchecked one isn't" {
  expect said_ahead(6, 3, 9, "IN IT")
    == "Pencil them in! You'd land with 99 energy, and the old gander had 101."
  expect said_ahead(9, 0, 9, "ION ITS")
    == "Ready to fly! You'd land with 101 energy, and the old gander had 101."
  expect said_ahead(6, 3, 8, "ION ITS") == "Both arms are words. Unchecked: settle day 9 first."
}

test "each hint says what it shows, and leaves the player in the arm that's unfinished" {
  hints = [1, 2, 3].map(number => hint(v("WASP WIN"), number))
  expect hints.map(((_, remark)) => remark.text) == [
    "The old gander would let W lead today.",
    "The old gander would put WASP on the west arm.",
    "The old gander would fly WASP and WIN.",
  ]
  expect hints.map(((draft, _)) => draft.side) == [:west, :east, :east]
}

expect explain(:would_wear_out(['A', 'I', 'Y']), "today").text
  == "That would wear out A, I and Y. Try other places."
