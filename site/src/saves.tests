// What a save holds, and how it opens.
import test_tabs
import ./player {
  click_each, day, energies, entries, fly, open_game, plan, plans, remark, storage_key,
}
import ./rules/released { released_save_in_play }

with test_tabs

test "a journey with hints and a plan is saved as the very text that an earlier release wrote" {
  set_time_limit(120s)
  tab = open_game()
  fly(tab, ["WASP WIN"])
  click_each(tab, ["Hint", "Hint", "Hint", "Fly"])
  plan(tab, 3, "on oats")
  tab.press("left")
  expect tab.stored(:local, storage_key) == released_save_in_play.trim()
}

test "an earlier release's save opens with its days, plan, notebook, help and hinted way" {
  tab = open_game()
  tab.store(:local, storage_key, released_save_in_play)
  tab.reload()
  expect day(tab) == "Day 3 of 10" and energies(tab) == "5 7 11 15 11 11 12 10 12"
  expect plans(tab) == "no plan, no plan, O unchecked, no plan"
  expect entries(tab) == "WASP · WIN, ANY · ATOP, ON · OATS"
  expect tab.is_visible("Hint") and not tab.is_visible("Costs a feather")
  click_each(tab, ["Hint", "Hint", "Hint"])
  expect remark(tab) == "The old gander would fly SNOWY and SPAT."
}
