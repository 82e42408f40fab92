// The game's state, and everything that the player can do to it.
import storage
import ./rules/advice
import ./rules/coach { Remark, Spelling, remark_on, remark_on_slip, spelling }
import ./rules/course { Course }
import ./rules/draft { Draft, Slip }
import ./rules/formation { Goose, Place, Side }
import ./rules/logbook { Logbook, Trip }
import ./rules/outlook { Outlook }
import ./sky/scene { Scene }

// Another tab may be flying the same journey, so what it saves begins a new day here too.
pub live logbook = storage.slot("two-words-flying-south", Logbook(), on.outside_change: begin_day())

pub live course = @logbook.value.course
pub live trip = @logbook.value.trip_on(@course)

// The route takes a search, so it follows the seed alone, and not the rest of the trip.
live seed = @trip.seed
live route = @course.route(@seed)
pub live journey = @trip.resume(@route)
live hinted_way = @trip.hinted_way(@route)

pub var draft = Draft {}

// A reply to the last key or click, such as a slip or a hint, which is shown until the next.
var notice: Remark? = none

var hints_today = 0

// Whether a hint has been asked for today, and no way home was found.
var is_lost = false

// The day that has just been flown, while the canvas is still showing it.
var flight: Scene? = none

pub live flock = @route.flock
pub live scene_now = Scene(@journey, @draft)
pub live scene = @flight else @scene_now

live is_grounded = advice.is_grounded(@journey)
pub live is_stuck = @is_grounded or @is_lost

pub live remark = @notice
  else if @is_grounded {
    Remark { text: "The flock is grounded. No two words can carry all nine today.", tone: :bad }
  } else {
    remark_on(Outlook.today(@journey), @draft)
  }

pub live can_fly = @journey.refusal(@draft.formation) is none

// Whether the word that's being spelled is good, and the other isn't.
pub live is_ready_for_next_word =
  spelling_of(@draft.side) == :word and spelling_of(@draft.side.other()) != :word

pub fn spelling_of(side: Side) -> Spelling { spelling(@flock, @draft.formation.word(side)) }

fn change_draft(change: fn(edit Draft) fails Slip) {
  if @journey.is_home() { return }
  @notice = none
  @flight = none
  change(edit @draft) catch slip { @notice = remark_on_slip(slip) }
}

// A drag can outlast its flock, if another tab chooses a new one, so every goose is checked.
fn change_place_of(goose: Goose, change: fn(edit Draft) fails Slip) {
  is_in_flock = @flock.geese.has(goose)
  change_draft(it => if is_in_flock { change(edit it) } else { fail Slip.not_in_flock(goose) })
}

pub fn type_letter(goose: Goose) { change_place_of(goose, it => it.type_letter(goose)) }
pub fn pick(goose: Goose) { change_place_of(goose, it => it.pick(goose)) }
pub fn move(goose: Goose, place: Place) { change_place_of(goose, it => it.move(goose, place)) }
pub fn choose_side(side: Side) { change_draft(it => it.side = side) }
pub fn switch_side() { change_draft(it => it.switch_side()) }
pub fn mirror() { change_draft(it => it.mirror()) }
pub fn erase() { change_draft(it => it.erase()) }
pub fn clear() { change_draft(it => it = Draft {}) }

// Goes on to the second word, or flies if both are done.
pub fn proceed() {
  if @is_ready_for_next_word { return switch_side() }
  @notice = none
  before = copy @scene_now
  flown = @trip.after_flying(@route, @draft.formation) catch _ { return }
  if go_on_from(flown) { show_flight(before.flying_to(@scene_now)) }
}

// The day has already counted, so the player can cut this short by starting on the next.
action show_flight(scene: Scene) {
  restart if running

  @flight = scene
  await sleep(1800ms)
  @flight = none
}

pub fn go_back_a_day() {
  last = copy (@journey.flown.last() else return)
  if go_on_from(@trip.recording(@journey.rewound_to(@journey.flown.size - 1))) {
    @draft.formation = last.formation
  }
}

pub fn give_hint() {
  if @journey.is_home() { return }
  @flight = none
  hint = advice.hint_for(@journey, @hinted_way, @hints_today + 1) else {
    if not accept_help() { return }
    @is_lost = true
    @notice = Remark { text: "The old gander can't see a way home from here.", tone: :bad }
    return
  }

  if not keep(@logbook.value, @trip.after_hint(hint.way)) { return }
  @hints_today += 1
  @draft = hint.draft
  @notice = hint.remark
}

// The player has been asked first, so `seen` is the logbook that the question was about.
pub fn find_the_wrong_turn(seen: Logbook) {
  if not keep(seen, @trip.after_help(@route)) { return }
  if not go_on_from(@trip.recording(advice.last_hopeful(@journey, @hinted_way))) { return }
  @notice = Remark { text: "The old gander can see a way home from day {@journey.flown.size + 1}." }
}

// Returns false if `keep` does.
pub fn accept_help() -> Bool { keep(@logbook.value, @trip.after_help(@route)) }

// The player may have been asked first, so `seen` is the logbook that the question was about.
pub fn start_over(seen: Logbook) { restart(seen, @seed) }
pub fn change_weather(seen: Logbook) { restart(seen, 2 + Random.below(1_000_000_000)) }

fn restart(seen: Logbook, seed: Int) {
  if keep(seen, @trip.restarted(seed)) { begin_day() }
}

pub fn choose_course(course: Course) {
  if course == @course { return }
  @logbook.change(it => it.course = course)
  begin_day()
}

fn go_on_from(trip: Trip) -> Bool {
  if not keep(@logbook.value, trip) { return false }
  begin_day()
  true
}

// If another tab has saved since `seen`, this shows that tab's game instead, and returns false.
fn keep(take seen: Logbook, trip: Trip) -> Bool {
  if @logbook.change(it => it.keep(seen, trip)) { return true }
  begin_day()
  @notice = Remark { text: "Another tab has changed the game, so that wasn't done.", tone: :bad }
  false
}

fn begin_day() {
  @draft = Draft {}
  @notice = none
  @flight = none
  @hints_today = 0
  @is_lost = false
}
