// Reloading or closing the page, with a V that hasn't been saved.
import random
import test_tabs { BrowserTab, css }
import ./player {
  Exit, card, come_back, day, entries, look_up, open_game, plan, plans, press_each, previews,
  remark, spell, storage_key, words, worked_on,
}

with test_tabs

test "the last of three plans is kept, though its day was never left" {
  set_time_limit(120s)
  first = open_game()
  for index, letters in ["any atop", "in iota", "paws point"] {
    if index > 0 { first.press("right") }
    spell(first, letters)
  }

  tab = come_back(first, each(Exit.all))
  expect day(tab) == "Day 1 of 10" and worked_on(tab) == "today" and words(tab) == "ANY/ATOP"
  expect plans(tab) == "A good, I good, P good, no plan"
  expect entries(tab) == "ANY · ATOP, PAWS · POINT, IN · IOTA"
  tab.click(card(3))
  expect previews(tab) == "11 7 11 7 12 7 13 15 12"
}

test "a refused V is kept by a reload too, and is noted once however many days it's planned for" {
  set_time_limit(120s)
  tab = open_game()
  for number in 1..=3 { plan(tab, number, "wasp win") }
  tab.reload()
  expect plans(tab) == "W good, W good, W refused, no plan" and entries(tab) == "WASP · WIN"
  tab.click(card(3))
  expect remark(tab) == "W is too tired to lead on day 3."
}

test "less than two words is dropped by a reload, and the day's plan is still waiting" {
  tab = open_game()
  spell(tab, "any atop")
  press_each(tab, ["right", "left"])
  tab.click("Clear")
  spell(tab, "w")
  tab.reload()
  expect words(tab) == "ANY/ATOP"
}

// Each is some keys, or else a V to spell in place of the one that's there.
const moves: [[Str]] = [
  ["WASP WIN"], ["TOP TAN"], ["ANY ATOP"], ["ON OATS"], ["YAP YI"], ["right"], ["right", "right"],
  ["left"], ["enter"], ["/"], ["backspace"], ["escape"], ["?", "?", "?"], ["ctrl+z"],
]

fn make_move(tab: BrowserTab, move: [Str]) {
  if move[0].has(' ') {
    tab.press("escape")
    spell(tab, move[0])
  } else {
    press_each(tab, move)
  }
}

fn either_way_round(v: Str) -> List<Text> {
  (west, east) = v.cut('/')
  ["{west} · {east else ""}", "{east else ""} · {west}"]
}

test "after any moves, two words come back as their card showed them, and less saves nothing" {
  set_time_limit(4m)
  var rng = random.new(each(0..4)), tab = open_game()
  for _ in 0..6 {
    for _ in 0..3 { make_move(tab, moves[rng.below(moves.size)]) }
    (today, cards, v, noted) = (day(tab), plans(tab), words(tab), look_up(tab, ".entry"))
    (saved, chosen_day) = (tab.stored(:local, storage_key), worked_on(tab))
    is_two_words = tab.count(css(".spelling-word")) == 2

    tab = come_back(tab, Exit.all[rng.below(2)])
    expect day(tab) == today and worked_on(tab) == "today"
    if not is_two_words {
      expect tab.stored(:local, storage_key) == saved
      continue
    }

    expect plans(tab) == cards
    is_new = not either_way_round(v).any(entry => noted.has(entry))
    gained = if is_new { either_way_round(v)[..1] } else { [] }
    expect look_up(tab, ".entry").sorted() == (noted + gained).sorted()
    for _ in 0..3 {
      if worked_on(tab) != chosen_day { tab.press("right") }
    }

    expect words(tab) == v
  }
}

test "a V that's passed through isn't noted, even if the tab is hidden meanwhile" {
  first = open_game()
  spell(first, "any at")
  first.hide()
  first.show()
  spell(first, "op")
  expect entries(come_back(first, :reload)) == "ANY · ATOP"
}
