// The game's state, and everything that the player can do to it.
import storage
import ./rules/advice
import ./rules/coach { Remark, Spelling, remark_on, remark_on_slip, spelling }
import ./rules/course { Course, draw_seed }
import ./rules/draft { Draft, Slip }
import ./rules/formation { Formation, Goose, Place, Side }
import ./rules/logbook { Logbook }
import ./rules/move { Move, Sketch }
import ./rules/notebook { tallies_of }
import ./rules/outlook { Outlook, cards_for }
import ./sky/scene { Scene }

// Another tab may be flying the same journey, so what it saves begins a new day here too.
pub live logbook = storage.slot("two-words-flying-south", Logbook(), on.outside_change: begin_day())

pub live course = @logbook.value.course
pub live trip = @logbook.value.trip_on(@course)

// The route takes a search, so it follows the seed alone, and not the rest of the trip.
live seed = @trip.seed
live route = @course.route(@seed)
pub live journey = @trip.resume(@route)
live hinted_ways = @logbook.value.hinted_ways_on(@course)

// How many days after today is the one that's being worked on.
var ahead: Size = 0
pub live outlook = Outlook(@journey, @trip, @ahead)

// The V is that day's plan until the player changes it, and is saved when the day is left.
var changed_draft: Draft? = none

pub live draft = @changed_draft
  else Draft { formation: @trip.plan_for(@route, @outlook.day) else Formation() }

live sketch = Sketch { day: @outlook.day, formation: @draft.formation }

// The trip as it would be saved if the day were left now. The cards show it, but no move starts
// from it: rules/move.stet says which moves keep the V, and why the others don't.
live penciled = @trip.after_leaving(@route, @outlook.day, @draft.formation)
pub live cards = cards_for(@journey, @penciled)
pub live has_plans = @penciled.has_plans(@journey)

// A reply to the last key or click, such as a slip or a hint, which is shown until the next.
var notice: Remark? = none

var hints_today = 0

// Whether a hint has been asked for today, and no way home was found.
var is_lost = false

// The day that has just been flown, while the canvas is still showing it.
var flight: Scene? = none

pub live flock = @route.flock
pub live tallies = tallies_of(@flock)
pub live notebook = @logbook.value.notebook_on(@course)
pub live scene_now = Scene(@outlook, @draft)
pub live scene = @flight else @scene_now

live is_grounded = advice.is_grounded(@journey)
pub live is_stuck = @is_grounded or @is_lost

pub live remark = @notice
  else if @is_grounded and @outlook.is_today() {
    coach.grounded
  } else {
    remark_on(@outlook, @draft)
  }

pub live can_fly = @outlook.verdict(@draft.formation) == :good

// Whether the word that's being spelled is good, and the other isn't.
pub live is_ready_for_next_word =
  spelling_of(@draft.side) == :word and spelling_of(@draft.side.other()) != :word

pub fn spelling_of(side: Side) -> Spelling { spelling(@flock, @draft.formation.word(side)) }

fn change_draft(change: fn(edit Draft) fails Slip) {
  if @journey.is_home() { return }
  @notice = none
  @flight = none
  var changed = copy @draft
  change(edit changed) catch slip { @notice = remark_on_slip(slip) }
  @changed_draft = changed
}

// A drag can outlast its flock, if another tab chooses a new one, so every goose is checked.
fn change_place_of(goose: Goose, change: fn(edit Draft) fails Slip) {
  is_in_flock = @flock.geese.has(goose)
  change_draft(it => if is_in_flock { change(edit it) } else { fail Slip.not_in_flock(goose) })
}

pub fn type_letter(goose: Goose) { change_place_of(goose, it => it.type_letter(goose)) }
pub fn pick(goose: Goose) { change_place_of(goose, it => it.pick(goose)) }
pub fn move(goose: Goose, place: Place) { change_place_of(goose, it => it.move(goose, place)) }
pub fn choose_side(side: Side) { change_draft(it => it.side = side) }
pub fn switch_side() { change_draft(it => it.switch_side()) }
pub fn mirror() { change_draft(it => it.mirror()) }
pub fn erase() { change_draft(it => it.erase()) }
pub fn clear() { change_draft(it => it = Draft {}) }
pub fn choose_v(formation: Formation) { change_draft(it => it = Draft { formation }) }

// Returns false if the player isn't now on that day, because the forecast has no such day, or
// another tab has changed the game.
pub fn work_on(days_ahead: Int) -> ignorable Bool {
  if not 0 <= days_ahead < @cards.size { return false }
  if days_ahead == @ahead { return true }
  if not leave_day() { return false }
  show_day(Size(days_ahead))
  true
}

// A day that has only been looked at saves nothing, and so doesn't disturb another tab. Returns
// false if the V was dropped, because another tab has changed the game.
fn leave_day() -> Bool { @penciled == @trip or save(:leave_day(@sketch)) }

// For when the page goes. Less than two words is dropped, and doesn't take the day's plan with it.
pub fn put_away() {
  if @flock.can_form(@draft.formation) { _ = leave_day() }
}

// Goes on to the second word, or else flies today's V or pencils in a later day's.
pub fn proceed() {
  if @is_ready_for_next_word { return switch_side() }
  if not @outlook.is_today() {
    work_on((@ahead + 1) % @cards.size)
    return
  }

  @notice = none
  before = copy @scene_now
  if not @can_fly or not save(:fly(@draft.formation)) { return }
  begin_day()
  show_flight(before.flying_to(@scene_now))
}

// The day has already counted, so the player can cut this short by starting on the next.
action show_flight(scene: Scene) {
  restart if running

  @flight = scene
  await sleep(1800ms)
  @flight = none
}

pub fn go_back_a_day() {
  if @journey.flown.is_empty() { return }
  if save(:go_back(@sketch, @journey.flown.size - 1)) { begin_day() }
}

pub fn give_hint() {
  if @journey.is_home() or not work_on(0) { return }
  @flight = none
  @notice = none

  // The coach says this for free, and there's no more to tell.
  if @is_grounded { return }
  hint = advice.hint_for(@journey, @hinted_ways, @hints_today + 1) else {
    if not save(:take_help) { return }
    @is_lost = true
    @notice = coach.no_way_home
    return
  }

  if not save(:take_hint(hint.way)) { return }
  @hints_today += 1
  @changed_draft = hint.draft
  @notice = hint.remark
}

// The player has been asked first, so `seen` is the logbook that the question was about.
pub fn find_the_wrong_turn(seen: Logbook) {
  if not save(:take_help, seen: seen) { return }
  hopeful_days = advice.last_hopeful(@journey, @hinted_ways).flown.size
  if not save(:go_back(@sketch, hopeful_days)) { return }
  begin_day()
  @notice = coach.way_home_from(@journey)
}

pub fn accept_help() { _ = save(:take_help) }

pub type Restart = same_weather | new_weather

// The player may have been asked first, so `seen` is the logbook that the question was about.
pub fn set_out_again(restart: Restart, seen: Logbook) {
  next_seed = if restart == :new_weather { draw_seed() } else { @seed }
  if save(:set_out(@sketch, next_seed), seen: seen) { begin_day() }
}

pub fn choose_course(course: Course) {
  if course != @course and leave_day() and save(:choose_flock(course)) { begin_day() }
}

// Every save is made here. A move is made on the logbook that's showing, or on `seen` if the player
// was asked a question first. If another tab has saved since, this drops the move, shows that tab's
// game, and returns false.
fn save(take move: Move, take seen: Logbook? = none) -> Bool {
  (shown, shown_route) = (seen else copy @logbook.value, copy @route)
  if @logbook.change(it => it.keep(shown, shown_route, move)) { return true }
  begin_day()
  @notice = coach.changed_by_another_tab
  false
}

fn begin_day() {
  show_day(0)
  @hints_today = 0
  @is_lost = false
}

fn show_day(days_ahead: Size) {
  @ahead = days_ahead
  @changed_draft = none
  @notice = none
  @flight = none
}
