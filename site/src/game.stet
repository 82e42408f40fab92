// The game's state, and everything that the player can do to it.
import storage
import ./rules/coach { Spelling, remark_on, remark_on_slip, spelling }
import ./rules/course { Course }
import ./rules/draft { Draft, Slip }
import ./rules/formation { Goose, Place, Side }
import ./rules/logbook { Logbook, Trip }
import ./sky/scene { Scene }

// Another tab may be flying the same journey, so what it saves begins a new day here too.
pub live logbook =
  storage.slot("two-words-flying-south", Logbook {}, on.outside_change: begin_day())

pub live course = @logbook.value.course
pub live trip = @logbook.value.trip_on(@course)

// The route takes a search, so it follows the seed alone, and not the rest of the trip.
live seed = @trip.seed
live route = @course.route(@seed)
pub live journey = @trip.resume(@route)

pub var draft = Draft {}

// What was wrong with the last key or click, if anything.
var slip: Slip? = none

// The day that has just been flown, while the canvas is still showing it.
var flight: Scene? = none

pub live flock = @route.flock
pub live scene_now = Scene(@journey, @draft)
pub live scene = @flight else @scene_now

pub live remark = if @slip is some(slip) {
  remark_on_slip(slip)
} else {
  remark_on(@journey, @draft)
}

pub live can_fly = @journey.refusal(@draft.formation) is none

// Whether the word that's being spelled is good, and the other isn't.
pub live is_ready_for_next_word =
  spelling_of(@draft.side) == :word and spelling_of(@draft.side.other()) != :word

pub fn spelling_of(side: Side) -> Spelling { spelling(@flock, @draft.formation.word(side)) }

fn change_draft(change: fn(edit Draft) fails Slip) {
  if @journey.is_home() { return }
  @slip = none
  @flight = none
  change(edit @draft) catch slip { @slip = slip }
}

pub fn type_letter(goose: Goose) {
  is_in_flock = @flock.geese.has(goose)
  change_draft(it => if is_in_flock {
    it.type_letter(goose)
  } else {
    fail Slip.not_in_flock(goose)
  })
}

pub fn pick(goose: Goose) { change_draft(it => it.pick(goose)) }
pub fn move(goose: Goose, place: Place) { change_draft(it => it.move(goose, place)) }
pub fn choose_side(side: Side) { change_draft(it => it.side = side) }
pub fn switch_side() { change_draft(it => it.switch_side()) }
pub fn mirror() { change_draft(it => it.mirror()) }
pub fn erase() { change_draft(it => it.erase()) }
pub fn clear() { change_draft(it => it = Draft {}) }

// Goes on to the second word, or flies if both are done.
pub fn proceed() {
  if @is_ready_for_next_word { return switch_side() }
  @slip = none
  before = copy @scene_now
  var journey_after = copy @journey
  journey_after.fly(@draft.formation) catch _ { return }
  save(@trip.recording(journey_after))
  show_flight(before.flying_to(@scene_now))
}

// The day has already counted, so the player can cut this short by starting on the next.
action show_flight(scene: Scene) {
  restart if running

  @flight = scene
  await sleep(1800ms)
  @flight = none
}

pub fn go_back_a_day() {
  last = copy (@journey.flown.last() else return)
  save(@trip.recording(@journey.rewound_to(@journey.flown.size - 1)))
  @draft.formation = last.formation
}

pub fn start_over() { save(@trip.restarted(@seed)) }
pub fn change_weather() { save(@trip.restarted(2 + Random.below(1_000_000_000))) }

pub fn choose_course(course: Course) {
  if course == @course { return }
  @logbook.change(it => it.course = course)
  begin_day()
}

fn save(trip: Trip) {
  name = @course.name
  @logbook.change(it => it.trips[name] = trip)
  begin_day()
}

fn begin_day() {
  @draft = Draft {}
  @slip = none
  @flight = none
}
