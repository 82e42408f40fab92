fn typed(letters: Str) -> Draft {
  var draft = Draft {}
  for byte in letters.bytes {
    draft.type_letter(Goose.of(byte) else panic("it's no letter"))
  }

  draft
}

fn words(draft: Draft) -> Text {
  "{draft.formation.word(:west)}/{draft.formation.word(:east)}"
}

test "both words can be typed in full, one after the other" {
  expect words(typed("WASPWIN")) == "WASP/WIN"
  expect words(typed("WW")) == "W/W"
}

test "a goose can't be typed twice, and an arm ends at five" {
  expect typed("WASPWINS") fails Slip.already_placed('S')
  expect typed("WASPWIW") fails Slip.already_placed('W')
  expect typed("POINTSA") fails Slip.arm_is_full
}

test "a click takes a goose out, and the next one fills an empty lead" {
  var draft = typed("WASPWIN")
  draft.pick('S')
  expect words(draft) == "WAP/WIN"
  draft.pick('W')
  draft.pick('T')
  expect words(draft) == "TAP/TIN"
}

test "erasing works back through both words to the leader" {
  var draft = typed("TAPTO")
  var seen = List<Text>()
  for _ in 0..5 {
    draft.erase()
    seen.push(words(draft))
  }

  expect seen == ["TAP/T", "TA/T", "T/T", "/", "/"]
  expect draft == Draft {}
}

test "typing carries on with the same word after the arms are swapped" {
  var draft = typed("TAPTI")
  draft.mirror()
  draft.type_letter('N')
  expect words(draft) == "TIN/TAP"
}
