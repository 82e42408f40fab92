// What a player does and sees, for the page tests.
import json
import test_tabs { BrowserTab, css, open_blank_tab }
import ./rules/course { Course }
import ./rules/logbook { Logbook }
import ./sky/layout { Layout }

// The first route of WAYPOINTS has this weather: thermals, tailwind, calm, west wind, west wind,
// east wind, headwind, east wind, west wind and tailwind.
pub fn open_game(is_touch: Bool = false, is_animated: Bool = false) -> BrowserTab {
  tab = open_blank_tab()
  if is_touch { tab.add_touch_screen() }

  // Painting every frame would take most of a test's time.
  tab.set_reduced_motion(not is_animated)
  tab.visit("/")
  tab.set_frame_rate(10)
  tab
}

pub const storage_key = "two-words-flying-south"

// Opens the page as if these days had been flown on an earlier visit, which is quicker than typing.
pub fn open_after(
  days: [Str],
  course: Course = :waypoints,
  seed: Int = 1,
  is_touch: Bool = false,
) -> BrowserTab {
  tab = open_game(is_touch: is_touch)
  store_journey(tab, days, course, seed)
  tab
}

pub fn store_journey(tab: BrowserTab, days: [Str], course: Course, seed: Int) {
  saved_days = days.map(day => {
    (west, east) = day.cut(' ')
    json.fill(`{"west": ?, "east": ?}`, west, east else "")
  })

  save = `{"course": "NAME", "trips": {"NAME": {"seed": SEED, "days": [DAYS]}}}`
    .replace("NAME", course.name)
    .replace("SEED", "{seed}")
  tab.store(:local, storage_key, save.replace("DAYS", saved_days.join(",")))
}

pub type Exit = reload | close

// Returns the tab that the game is open in afterwards.
pub fn come_back(tab: BrowserTab, exit: Exit) -> BrowserTab {
  if exit == :reload {
    tab.reload()
    return tab
  }

  tab.close()
  open_game()
}

pub fn click_each(tab: BrowserTab, targets: [Str]) {
  for target in targets { tab.click(target) }
}

pub fn tap_each(tab: BrowserTab, targets: [Str]) {
  for target in targets { tab.tap(target) }
}

pub fn press_each(tab: BrowserTab, keys: [Str]) {
  for key in keys { tab.press(key) }
}

pub fn spell(tab: BrowserTab, letters: Str) {
  for key in letters.lower_ascii().chars {
    tab.press(if key == ' ' { "space" } else { "{key}" })
  }
}

// Each day is two words, such as "WASP WIN".
pub fn fly(tab: BrowserTab, days: [Str]) {
  for words in days {
    spell(tab, words)
    tab.press("enter")
  }
}

pub fn measure(tab: BrowserTab) -> Layout {
  box = tab.bounding_box(css("canvas"))
  Layout { width: box.width, height: box.height }
}

pub fn goose_key(goose: u8) -> Text { css("#goose-{goose}") }

pub fn words(tab: BrowserTab) -> Text { tab.texts(css(".word .letters")).join("/") }
pub fn remark(tab: BrowserTab) -> Text { tab.texts(css(".remark")).join("") }
pub fn day(tab: BrowserTab) -> Text { tab.texts(css(".progress h2")).join("") }
pub fn energies(tab: BrowserTab) -> Text { tab.texts(css(".goose .now")).join(" ") }

pub fn previews(tab: BrowserTab) -> Text {
  tab.texts(css(".goose .after")).join(" ").replace("→", "")
}

pub fn changes(tab: BrowserTab) -> Text { tab.texts(css(".goose .change")).join(" ") }

// What the cards say of their plans, as in "A good, no plan, P unchecked, no plan".
pub fn plans(tab: BrowserTab) -> Text { tab.texts(css(".forecast .plan")).join(", ") }

// The cards are numbered from 1, which is today's.
pub fn card(number: Int) -> Text { css(".forecast li:nth-child({number}) button") }

pub fn worked_on(tab: BrowserTab) -> Text {
  tab.texts(css(".forecast [aria-pressed=true] .day")).join("").lower_ascii()
}

// Spells a V in place of the one that this card's day has.
pub fn plan(tab: BrowserTab, number: Int, letters: Str) {
  tab.click(card(number))
  tab.press("escape")
  spell(tab, letters)
}

// The texts of these parts of the notebook.
pub fn look_up(tab: BrowserTab, selector: Str) -> List<Text> {
  tab.click("Notebook")
  texts = tab.texts(css(selector))
  tab.click("Close")
  texts
}

pub fn entries(tab: BrowserTab) -> Text { look_up(tab, ".entry").join(", ") }

pub fn saved_logbook(tab: BrowserTab) -> Logbook {
  text = tab.stored(:local, storage_key) else return Logbook()
  json.try_decode<Logbook>(text) else panic("the save can't be read")
}

// Whether the save counts the chosen flock as helped. The word book has to agree, by asking first
// exactly when it doesn't.
pub fn has_had_help(tab: BrowserTab) -> Bool {
  logbook = saved_logbook(tab)
  was_helped = logbook.trip_on(logbook.course).was_helped
  tab.click("Word book")
  expect tab.is_visible("Open the book") != was_helped
  expect (tab.count(css("dd")) > 0) == was_helped
  tab.click("Close")
  was_helped
}

pub const known_way: [Str] = [
  "ANY ATOP", "IN IOTA", "PAWS POINT", "ON OATS", "NAP NOISY", "SPAWN STY", "TWINS TYPO",
  "WAIST WON", "YIP YAWNS", "STONY SWAP",
]
