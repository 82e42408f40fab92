// The game's state, and everything that the player can do to it.
import ./rules/coach { Spelling, remark_on, remark_on_slip, spelling }
import ./rules/course { Course }
import ./rules/draft { Draft, Slip }
import ./rules/formation { Goose, Place, Side }
import ./rules/journey { Journey }
import ./sky/scene { Scene }

pub var journey = Journey(Course.waypoints.route(1))
pub var draft = Draft {}

// What was wrong with the last key or click, if anything.
var slip: Slip? = none

pub live flock = @journey.route.flock
pub live scene = Scene(@journey, @draft)

pub live remark = if @slip is some(slip) {
  remark_on_slip(slip)
} else {
  remark_on(@journey, @draft)
}

pub live can_fly = @journey.refusal(@draft.formation) is none

// Whether the word that's being spelled is good, and the other isn't.
pub live is_ready_for_next_word =
  spelling_of(@draft.side) == :word and spelling_of(@draft.side.other()) != :word

pub fn spelling_of(side: Side) -> Spelling { spelling(@flock, @draft.formation.word(side)) }

fn change_draft(change: fn(edit Draft) fails Slip) {
  if @journey.is_home() { return }
  @slip = none
  change(edit @draft) catch slip { @slip = slip }
}

pub fn type_letter(goose: Goose) {
  is_in_flock = @flock.geese.has(goose)
  change_draft(it => if is_in_flock {
    it.type_letter(goose)
  } else {
    fail Slip.not_in_flock(goose)
  })
}

pub fn pick(goose: Goose) { change_draft(it => it.pick(goose)) }
pub fn move(goose: Goose, place: Place) { change_draft(it => it.move(goose, place)) }
pub fn choose_side(side: Side) { change_draft(it => it.side = side) }
pub fn switch_side() { change_draft(it => it.switch_side()) }
pub fn mirror() { change_draft(it => it.mirror()) }
pub fn erase() { change_draft(it => it.erase()) }
pub fn clear() { change_draft(it => it = Draft {}) }

// Goes on to the second word, or flies if both are done.
pub fn proceed() {
  if @is_ready_for_next_word { return switch_side() }
  @slip = none
  @journey.fly(@draft.formation) catch _ { return }
  clear_draft()
}

pub fn go_back_a_day() {
  if @journey.flown.is_empty() { return }
  last = copy @journey.flown[@journey.flown.size - 1]
  @journey = @journey.rewound_to(@journey.flown.size - 1)
  clear_draft()
  @draft.formation = last.formation
}

fn clear_draft() {
  @draft = Draft {}
  @slip = none
}
