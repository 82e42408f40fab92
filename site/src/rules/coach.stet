// The sentence that tells the player how the V stands, and what to do next.
import ./draft { Draft, Slip }
import ./flock { Flock }
import ./formation { Formation, Goose, Side, arm_length, letter }
import ./journey { Journey, Refusal }
import ./outlook { Outlook }

pub type Tone = plain | good | bad
pub data Remark { text: Text, tone: Tone = :plain }

pub const grounded = Remark {
  text: "The flock is grounded. No two words can carry all nine today.",
  tone: :bad,
}

pub const changed_by_another_tab = Remark {
  text: "Another tab has changed the game, so that wasn't done.",
  tone: :bad,
}

pub const no_way_home = Remark {
  text: "The old gander can't see a way home from here.",
  tone: :bad,
}

pub fn way_home_from(journey: Journey) -> Remark {
  Remark { text: "The old gander can see a way home from day {journey.flown.size + 1}." }
}

pub type Spelling = blank | unfinished | dead_end | word

pub fn spelling(flock: Flock, letters: Str) -> Spelling {
  if letters.size <= 1 { return :blank }
  if flock.words.has(letters) { return :word }
  if flock.words.any(word => word.starts_with(letters)) { :unfinished } else { :dead_end }
}

pub fn remark_on(outlook: Outlook, draft: Draft) -> Remark {
  // The coach approves of a V exactly when it can be flown, once the plans before it have been.
  claim (result.tone == :good)
    == (outlook.is_checked() and outlook.settled.refusal(draft.formation) is none)

  if not outlook.is_checked() { return remark_on_unchecked(outlook, draft) }
  (journey, when) = (outlook.settled, day_name(outlook))
  leader = draft.formation.leader else return ask_for_leader(journey, when)
  is_too_tired = journey.energy(leader) + journey.preview(draft.formation, leader) <= 0

  // Where both reasons hold, today's V is told who must lead, and a later plan who is too tired.
  if is_short_of_days(journey)
      and journey.has_led(leader)
      and (outlook.is_today() or not is_too_tired) {
    return explain(:must_be_led_by(journey.yet_to_lead()), when)
  }

  if is_too_tired {
    return Remark { text: "{letter(leader)} is too tired to lead {when}.", tone: :bad }
  }

  match journey.refusal(draft.formation) {
    none => Remark { text: approval(outlook, draft.formation), tone: :good }
    some(:not_two_words) => remark_on_words(journey.route.flock, draft, leader)
    some(refusal) => explain(refusal, when)
  }
}

fn day_name(outlook: Outlook) -> Text {
  if outlook.is_today() { "today" } else { "on day {outlook.day + 1}" }
}

fn approval(outlook: Outlook, formation: Formation) -> Text {
  next_step = if outlook.is_today() { "Ready to fly!" } else { "Pencil them in!" }
  landing = outlook.landing(formation) else return "Two good words. {next_step}"
  "{next_step} You'd land with {landing.energy} energy, and the old gander had {landing.target}."
}

// Only the spelling can be judged.
fn remark_on_unchecked(outlook: Outlook, draft: Draft) -> Remark {
  flock = outlook.settled.route.flock
  remark = match draft.formation.leader {
    none => Remark { text: "Choose a goose to lead." }
    some(_) if flock.can_form(draft.formation) => Remark { text: "Both arms are words." }
    some(leader) => remark_on_words(flock, draft, leader)
  }

  first_unsettled = outlook.settled.flown.size + 1
  Remark { ..remark, text: "{remark.text} Unchecked: settle day {first_unsettled} first." }
}

fn is_short_of_days(journey: Journey) -> Bool { journey.yet_to_lead().size >= journey.days_left() }

fn no_days_to_spare(geese: [Goose], when: Str) -> Text {
  "No days to spare: {listed(geese, "or")} must lead {when}."
}

fn ask_for_leader(journey: Journey, when: Str) -> Remark {
  if is_short_of_days(journey) {
    return Remark { text: no_days_to_spare(journey.yet_to_lead(), when) }
  }

  if journey.flown.is_empty() {
    return Remark {
      text: "Spell two words that begin with the same goose. Click one to lead, or type its letter.",
    }
  }

  Remark { text: "Choose a goose to lead. Click one, or type its letter." }
}

// The word that's being spelled comes first, unless it's already good.
fn remark_on_words(flock: Flock, draft: Draft, leader: Goose) -> Remark {
  is_done = spelling(flock, draft.formation.word(draft.side)) == :word
  side = if is_done { draft.side.other() } else { draft.side }
  letters = draft.formation.word(side)
  match spelling(flock, letters) {
    :blank if is_done and draft.formation.arm(draft.side).size == arm_length => Remark {
      text: "{draft.formation.word(draft.side)} is a word. Start the next.",
    }
    :blank if is_done => Remark {
      text: "{draft.formation.word(draft.side)} is a word. Make it longer, or start the next.",
    }
    :blank => Remark { text: "Spell a word from {letter(leader)} along the {side.name} arm." }
    :dead_end => Remark { text: "No word that these geese know begins {letters}.", tone: :bad }
    :unfinished | :word => Remark { text: "{letters} isn't a word yet." }
  }
}

fn explain(refusal: Refusal, when: Str) -> Remark {
  text = match refusal {
    :already_home => "The flock is home."
    :not_two_words => "Both arms must be words."
    :would_wear_out(geese) => "That would wear out {listed(geese, "and")}. Try other places."
    :must_be_led_by(geese) => no_days_to_spare(geese, when)
  }

  Remark { text, tone: :bad }
}

pub fn remark_on_slip(slip: Slip) -> Remark {
  text = match slip {
    :already_placed(goose) =>
      "{letter(goose)} has a place already. Only the leader is in both words."
    :arm_is_full => "That arm is full. A word has six letters at most."
    :not_in_flock(goose) => "There's no {letter(goose)} in this flock."
  }

  Remark { text, tone: :bad }
}

// The first hint gives away this formation's leader, the second a word, and the third the rest.
pub fn hint(formation: Formation, number: Int) -> (Draft, Remark) {
  require formation.leader is not none

  claim never panics
  spec given = result.0.formation
  claim given.leader == formation.leader
  claim given.west == if number == 1 { [] } else { formation.west }
  claim given.east == if number == 1 or number == 2 { [] } else { formation.east }

  (west, east) = (formation.word(:west), formation.word(:east))
  leader = west[..1]
  (shown, side, text) = match number {
    1 => (Formation.spelling(leader, leader), Side.west, "let {leader} lead today")
    2 => (Formation.spelling(west, leader), Side.east, "put {west} on the west arm")
    else => (Formation.spelling(west, east), Side.east, "fly {west} and {east}")
  }

  draft = Draft { formation: shown else panic("part of a V is a V"), side }
  (draft, Remark { text: "The old gander would {text}." })
}

// Gives text such as "A, I or Y".
fn listed(geese: [Goose], conjunction: Str) -> Text {
  letters = geese.map(goose => letter(goose))
  if letters.size <= 1 { return letters.join("") }
  "{letters[..letters.size - 1].join(", ")} {conjunction} {letters[letters.size - 1]}"
}
