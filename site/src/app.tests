import test_tabs { css, role }
import ./player {
  click_each, day, energies, fly, goose_key, known_way, open_after, open_game, press_each, previews,
  remark, spell, words,
}

with test_tabs

test "a day is spelled, previewed and flown" {
  tab = open_game()
  expect day(tab) == "Day 1 of 10" and tab.is_disabled("Fly")
  spell(tab, "wasp win")
  expect words(tab) == "WASP/WIN"

  //                       W A  Y  P  O  I  N  T  S
  expect previews(tab) == "5 11 10 13 10 11 12 10 12"
  tab.click("Fly")
  expect energies(tab) == "5 11 10 13 10 11 12 10 12"
  expect day(tab) == "Day 2 of 10" and words(tab) == "/"
  expect tab.texts(css(".has-led .letter")) == ["W"]
  expect tab.texts(css(".progress .flown")) == ["W"]
  expect tab.texts(css(".reminder strong")) == ["A Y P O I N T S"]
}

test "SHAG and STIR can be flown on the first day of NIGHTJARS" {
  tab = open_after([], course: :nightjars)
  fly(tab, ["SHAG STIR"])
  expect day(tab) == "Day 2 of 10"
}

test "the forecast is today and three days ahead, and moves on each day" {
  tab = open_game()
  expect tab.texts(css(".forecast strong")) == ["Thermals", "Tailwind", "Calm", "West wind"]
  expect tab.texts(css(".forecast small")) == [
    "lead −5", "both arms +1", "lead −4", "straggle 0", "lead −6", "straggle −1", "lead −6",
    "west arm −2",
  ]
  fly(tab, ["WASP WIN", "TOP TAN"])
  expect tab.texts(css(".forecast strong")) == ["Calm", "West wind", "West wind", "East wind"]
  expect tab.texts(css(".forecast .day")).map(it => it.lower_ascii())
    == ["today", "day 4", "day 5", "day 6"]
}

test "a crosswind punishes one arm, and swapping the words moves the cost" {
  tab = open_game()
  fly(tab, ["WASP WIN", "TOP TAN", "YAP YIN"])
  expect energies(tab) == "4 11 4 15 9 11 14 5 11"
  spell(tab, "paw pint")
  expect previews(tab) == "3 9 3 9 8 11 15 7 10"
  expect tab.count(css("#word-west em")) == 1 and tab.count(css("#word-east em")) == 0
  tab.click("Swap the two words")
  expect words(tab) == "PINT/PAW"
  expect previews(tab) == "5 11 3 9 8 9 13 5 10"
}

test "the buttons alone can play a day, and Enter after a click flies" {
  tab = open_game()
  for goose in "TOP".bytes { tab.click(goose_key(goose)) }
  tab.click("Next word")
  for goose in "ASN".bytes { tab.click(goose_key(goose)) }
  expect words(tab) == "TOP/TASN" and tab.is_disabled("Fly")
  tab.click(goose_key('S'))
  expect words(tab) == "TOP/TAN"
  tab.press("enter")
  expect day(tab) == "Day 2 of 10"
}

test "Up and Down choose the arm, and the arms wait for a new leader when theirs is taken out" {
  tab = open_game()
  press_each(tab, ["t", "down", "a", "n", "up", "o", "p"])
  expect words(tab) == "TOP/TAN" and previews(tab) == "10 11 10 12 11 10 12 5 10"
  tab.click(goose_key('T'))
  expect words(tab) == "/" and tab.is_disabled("Fly")
  expect previews(tab) == "10 11 10 12 11 10 12 10 10"
  tab.press("s")
  expect words(tab) == "SOP/SAN" and remark(tab) == "SAN isn't a word yet."
}

test "the reminder names the last goose that has yet to lead, and then says that all have" {
  set_time_limit(120s)
  tab = open_game()
  fly(tab, known_way[..8])
  expect tab.is_visible("Give each a turn in front:")
    and tab.texts(css(".reminder strong")) == ["Y"]
  fly(tab, ["YIP YAWNS"])
  expect tab.is_visible("Every goose has had its turn.") and tab.count(css(".reminder strong")) == 0
}

test "a button that was reached by the keyboard keeps Enter" {
  tab = open_game()
  tab.press_in(goose_key('T'), "enter")
  expect words(tab) == "T/T" and tab.is_focused(goose_key('T'))
}

test "slips are explained, and change nothing" {
  tab = open_game()
  spell(tab, "wasp wis")
  expect remark(tab) == "S has a place already. Only the leader is in both words."
  spell(tab, "z")
  expect remark(tab) == "There's no Z in this flock."
  tab.press("ctrl+y")
  expect words(tab) == "WASP/WI"
  tab.press("enter")
  expect remark(tab) == "WI isn't a word yet." and day(tab) == "Day 1 of 10"
  tab.press("backspace")
  expect words(tab) == "WASP/W"
  tab.press("escape")
  expect words(tab) == "/"
}

test "a V that would wear out a goose isn't flown" {
  tab = open_game()
  fly(tab, ["WASP WIN", "TOP TAN", "WASP WIN"])
  expect day(tab) == "Day 3 of 10" and tab.is_disabled("Fly")
  expect remark(tab) == "W is too tired to lead today."
  expect tab.texts(css(".worn-out .letter")) == ["W"]
}

test "Enter twice flies one day, and going back restores its V" {
  tab = open_game()
  expect tab.is_disabled("Go back a day")
  fly(tab, ["WASP WIN"])
  tab.press("enter")
  expect day(tab) == "Day 2 of 10"
  tab.click("Go back a day")
  expect day(tab) == "Day 1 of 10" and words(tab) == "WASP/WIN"
  expect energies(tab) == "10 10 10 10 10 10 10 10 10"
  tab.press("ctrl+z")
  expect day(tab) == "Day 1 of 10" and words(tab) == "WASP/WIN"
}

test "the log has each day flown, and keeps the known way secret until the flock is home" {
  tab = open_game()
  tab.click("Flight log")
  expect tab.is_visible("The flock hasn't set out yet.")
  tab.click("Close")

  fly(tab, ["ATOP ANY"])
  tab.click("Flight log")
  expect tab.texts(css("td")) == ["1", "Thermals", "ATOP · ANY", "94"]
}

test "at home, the log can show the known way beside the player's" {
  tab = open_after(["ATOP ANY"] + known_way[1..])
  tab.click("Flight log")
  tab.click("Show his words")
  expect tab.texts(css("td"))[..10] == [
    "1", "Thermals", "ATOP · ANY", "94", "ANY · ATOP", "2", "Tailwind", "IN · IOTA", "93",
    "IN · IOTA",
  ]
}

test "the word book asks before it opens, and starts at today's leader" {
  tab = open_game()
  spell(tab, "i")
  tab.click("Word book")
  expect tab.count(css("dd")) == 0
  tab.click("Open the book")
  expect tab.texts(css("dd")) == ["IOTAS", "INTO IONS IOTA", "INS ION ITS", "IN IS IT"]
  tab.click(role(:tab, "O"))
  expect tab.texts(css("dd")).last() == "ON OP OW OY"

  // Keys that are pressed in a dialog don't reach the flock behind it.
  spell(tab, "n")
  tab.press("escape")
  expect words(tab) == "I/I" and tab.count(role(:dialog)) == 0
}

test "the help gives the real numbers" {
  tab = open_game()
  tab.click("How to play")
  expect tab.has_text(
    role(:dialog),
    "the leader gets −6, a straggler −1, and the places down an arm 0, +1, +2, +3, +3,",
  )
  expect tab.has_text(role(:dialog), "lead −6, straggle −1, east arm −2")
  expect tab.has_text(role(:dialog), "lead −5, straggle 0, both arms +1")
}

test "the help says that new weather has a headwind" {
  tab = open_game()
  tab.click("How to play")
  expect tab.has_text(role(:dialog), "letters. New weather always has a headwind somewhere.")
}

test "the help explains plans, the notebook and their keys" {
  tab = open_game()
  click_each(tab, ["How to play", "Keys"])
  for text in ["A plan never flies itself", "The notebook keeps every V", "Work on the day after"] {
    expect tab.has_text(role(:dialog), text)
  }
}

test "random use never breaks the page" {
  set_time_limit(120s)
  open_game().run_random_steps(60)
}
