// What a save holds, and how it opens, even if it's old or damaged.
import test_tabs { css }
import ./player {
  click_each, day, energies, entries, fly, known_way, open_after, open_game, plan, plans, remark,
  storage_key,
}
import ./rules/course { Course }
import ./rules/released { released_logbook, released_save_in_play }

with test_tabs

test "a journey outlasts a reload" {
  tab = open_game()
  fly(tab, ["WASP WIN"])
  tab.reload()
  expect day(tab) == "Day 2 of 10" and energies(tab) == "5 11 10 13 10 11 12 10 12"
}

test "a journey with hints and a plan is saved as the very text that an earlier release wrote" {
  set_time_limit(120s)
  tab = open_game()
  fly(tab, ["WASP WIN"])
  click_each(tab, ["Hint", "Hint", "Hint", "Fly"])
  plan(tab, 3, "on oats")
  tab.press("left")
  expect tab.stored(:local, storage_key) == released_save_in_play.trim()
}

test "an earlier release's save opens with its days, plan, notebook, help and hinted way" {
  tab = open_game()
  tab.store(:local, storage_key, released_save_in_play)
  tab.reload()
  expect day(tab) == "Day 3 of 10" and energies(tab) == "5 7 11 15 11 11 12 10 12"
  expect plans(tab) == "no plan, no plan, O unchecked, no plan"
  expect entries(tab) == "WASP · WIN, ANY · ATOP, ON · OATS"
  expect tab.is_visible("Hint") and not tab.is_visible("Costs a feather")
  click_each(tab, ["Hint", "Hint", "Hint"])
  expect remark(tab) == "The old gander would fly SNOWY and SPAT."
}

// The other tests of released routes run as native code, and this one as the page's JavaScript.
test "a save from an earlier release still brings all six flocks home" {
  set_time_limit(120s)
  tab = open_game()
  tab.store(:local, storage_key, released_logbook)
  for index, energy in [69, 87, 65, 87, 56, 47] {
    if index > 0 { tab.click("On to {Course.all[index].letters}") }
    expect tab.is_visible("Your flock has {energy} energy, and his had {energy}")
  }
}

test "a save that has been tampered with is flown only as far as the rules allow" {
  tab = open_after(["WASP WIN", "WASP WIN", "WASP WIN"])
  expect day(tab) == "Day 3 of 10"
  tab.click("Flocks")
  expect tab.texts(css(".course .standing"))[0] == "On day 3"
  tab.store(:local, storage_key, "honk")
  tab.reload()
  expect day(tab) == "Day 1 of 10"
}

test "however many of a save's days can be flown, Flocks lists the day that it opens on" {
  set_time_limit(120s)
  sound_days = each(0, 1, 9, 10)
  unflyable_days = each(0, 1, 10)
  tab = open_after(known_way[..sound_days] + List.filled(unflyable_days, "WSAP WIN"))
  (heading, standing) = match sound_days {
    0 => ("Day 1 of 10", "Not started")
    10 => ("Home", "Home")
    else => ("Day {sound_days + 1} of 10", "On day {sound_days + 1}")
  }

  expect day(tab) == heading
  tab.click("Flocks")
  expect tab.texts(css(".course .standing"))[0] == standing
}

test "the game goes on when nothing can be saved" {
  tab = open_game()
  tab.set_storage_full(true)
  fly(tab, ["WASP WIN", "TOP TAN"])
  expect day(tab) == "Day 3 of 10"
}
