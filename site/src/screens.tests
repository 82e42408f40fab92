// Playing on a small phone. That a day fits its window is checked in test/support/fit.mjs.
import test_tabs { BrowserTab, css }
import ./player { card, energies, goose_key, open_game, plans, spell }

with test_tabs

test "POINTY and PAWS can be flown on a small phone, either way up" {
  set_time_limit(120s)
  (width, height) = each((320, 568), (800, 380))
  tab = open_game()
  tab.resize(width, height)
  spell(tab, "pointy paws")
  tab.click("Fly")
  expect energies(tab) == "12 11 14 5 11 12 13 14 13"
}

fn tap_words(tab: BrowserTab, west: Str, east: Str) {
  for goose in west.bytes { tab.tap(goose_key(goose)) }
  tab.tap("Next word")
  for goose in east.bytes[1..] { tab.tap(goose_key(goose)) }
}

test "four days can be planned by touch alone on a small phone, either way up" {
  set_time_limit(3m)
  (width, height) = each((320, 568), (800, 380))
  tab = open_game(is_touch: true)
  tab.resize(width, height)
  for next in [card(2), "Pencil in", "Pencil in"] {
    tap_words(tab, "WASP", "WIN")
    tab.tap(next)
  }

  tap_words(tab, "ON", "OATS")
  expect plans(tab) == "W good, W good, W refused, O unchecked" and tab.is_enabled("Pencil in")
  tab.tap("Notebook")
  expect not tab.overflows_horizontally(css("dialog"))
  tab.tap("WASP · WIN")
  expect plans(tab) == "W good, W good, W refused, W unchecked"
}
