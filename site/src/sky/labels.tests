// Reads the text that the page paints on its canvas, by where it's painted.
import test_tabs { BrowserTab, wait }
import ../player { known_way, measure, open_after, open_game, spell }
import ./paint { Lettering }

// The tests read this port's calls, so it has nothing to do.
type UnseenLettering {}

UnseenLettering is Lettering {
  fn fill_text(self, _pen: Pen, _text: Str, _x: F64, _y: F64) {}
}

with test_tabs, Lettering = UnseenLettering {}

data Label { text: Text, at: Point }
data Painting { layout: Layout, labels: List<Label> }

// A still picture is painted once for each change, so this is one frame if `step` makes one change.
fn painted_by(tab: BrowserTab, step: fn()) -> Painting {
  wait(200ms)
  earlier = Lettering.fill_text.calls.size
  step()
  wait(200ms)
  labels = Lettering.fill_text.calls[earlier..].map(call => Label {
    text: call.args.text,
    at: Point { x: call.args.x, y: call.args.y },
  })

  Painting { layout: measure(tab), labels }
}

// Spells the words, and gives what the last key paints.
fn painted_by_spelling(tab: BrowserTab, words: Str) -> Painting {
  spell(tab, words[..words.size - 1])
  painted_by(tab, () => spell(tab, words[words.size - 1..]))
}

// What's at a spot and just under it, in reading order. A goose reads as "W 10 −5".
fn Painting.text_at(self, spot: Point) -> Text {
  unit = @layout.unit()
  var near = @labels.filter(label => {
    (label.at.x - spot.x).abs() < unit * 0.3 and -0.1 < (label.at.y - spot.y) / unit < 0.5
  })

  near.sort_with((a, b) => a.at.y < b.at.y or (a.at.y == b.at.y and a.at.x < b.at.x))
  near.map(label => copy label.text).join(" ")
}

fn Painting.lead(self) -> Text { @text_at(@layout.lead()) }

fn Painting.arm(self, side: Side) -> List<Text> {
  List.filled_by(5, rank => @text_at(@layout.in_arm(side, rank)))
}

fn Painting.stragglers(self) -> List<Text> {
  List.filled_by(9, index => @text_at(@layout.straggling(index)))
}

test "on the first day, each empty place has its change, and each goose its letter and energy" {
  tab = open_game()
  painting = painted_by(tab, () => tab.press("down"))
  expect painting.lead() == "−5"
  expect painting.arm(:west) == ["+1", "+2", "+3", "+4", "+4"]
  expect painting.arm(:east) == ["+1", "+2", "+3", "+4", "+4"]
  expect painting.stragglers() == "WAYPOINTS".bytes.map(byte => "{Char(byte)} 10 ±0")

  // There's nothing else but the captions, and each arm's is beside its last place.
  expect painting.labels.size == 11 + 9 * 3 + 3
  for (side, caption) in [(Side.west, "WEST"), (Side.east, "EAST")] {
    at = painting.labels.first_where(label => label.text == caption)?.at else panic("no {caption}")
    expect at.distance_to(painting.layout.in_arm(side, 4)) < painting.layout.unit()
  }
}

test "in a west wind, the words read along their arms, and swapping them moves the cost" {
  set_time_limit(120s)
  tab = open_after(["WASP WIN", "TOP TAN", "YAP YIN"])
  painting = painted_by_spelling(tab, "paw pint")
  expect painting.lead() == "P 15 −6"
  expect painting.arm(:west) == ["A 11 −2", "W 4 −1", "0", "+1", "+1"]
  expect painting.arm(:east) == ["I 11 ±0", "N 14 +1", "T 5 +2", "+3", "+3"]
  expect painting.stragglers() == ["", "", "Y 4 −1", "", "O 9 −1", "", "", "", "S 11 −1"]

  swapped = painted_by(tab, () => tab.press("/"))
  expect swapped.lead() == "P 15 −6"
  expect swapped.arm(:west) == ["I 11 −2", "N 14 −1", "T 5 ±0", "+1", "+1"]
  expect swapped.arm(:east) == ["A 11 ±0", "W 4 +1", "+2", "+3", "+3"]
}

test "a day in flight keeps its own numbers, and then the next day's are painted" {
  set_time_limit(120s)
  tab = open_after(["WASP WIN", "TOP TAN"])
  spell(tab, "yap yin")
  flying = painted_by(tab, () => tab.press("enter"))
  expect flying.lead() == "Y 10 −6"
  expect flying.arm(:west) == ["A 11 ±0", "P 14 +1", "", "", ""]

  next_day = painted_by(tab, () => wait(2s))
  expect next_day.arm(:west) == ["−2", "−1", "0", "+1", "+1"]
  expect next_day.stragglers()[..4] == ["W 4 −1", "A 11 −1", "Y 4 −1", "P 15 −1"]
}

fn Painting.has(self, text: Str) -> Bool { @labels.any(label => label.text == text) }

test "a later day is named, with its own weather, and has energies only once it's checked" {
  set_time_limit(120s)
  tab = open_after(["WASP WIN", "TOP TAN"])
  tab.press("right")
  unchecked = painted_by_spelling(tab, "paw pint")
  expect unchecked.has("PLANNING DAY 4") and unchecked.lead() == "P −6"
  expect unchecked.arm(:west) == ["A −2", "W −1", "0", "+1", "+1"]
  expect unchecked.stragglers() == ["", "", "Y −1", "", "O −1", "", "", "", "S −1"]

  today = painted_by(tab, () => tab.press("left"))
  expect today.labels.size == 11 + 9 * 3 + 3 and today.arm(:west) == ["0", "+1", "+2", "+3", "+3"]
  spell(tab, "yap yin")
  checked = painted_by(tab, () => tab.press("right"))
  expect checked.has("PLANNING DAY 4") and checked.lead() == "P 15 −6"
  expect checked.arm(:west) == ["A 11 −2", "W 4 −1", "0", "+1", "+1"]
  expect checked.arm(:east) == ["I 11 ±0", "N 14 +1", "T 5 +2", "+3", "+3"]
}

// Reads a goose's "W 10 −5" as its letter, and the energy that it's promised for tomorrow.
fn promise_in(text: Str) -> (Text, Int)? {
  [letter, energy, change] =
    text.replace("−", "-").replace("±", "").split(' ').list().map(it => copy it) else return none
  (letter, (try energy.to_int()) + (try change.to_int()))
}

// This route has all six kinds of weather.
test "on every day of a journey, each goose ends with the energy that its tag added up to" {
  set_time_limit(4m)
  tab = open_game()
  for words in known_way {
    painting = painted_by_spelling(tab, words)
    spots = [painting.lead()] + painting.arm(:west) + painting.arm(:east) + painting.stragglers()
    promised = Map.of(spots.filter_map(text => promise_in(text)), it => it)
    expected = "WAYPOINTS".bytes.map(byte => promised.get("{Char(byte)}") else panic("no tag"))
    tab.press("enter")
    after = painted_by(tab, () => wait(2s))

    // At home the geese swim, and their tags have no change.
    is_home = words == known_way[9]
    for index, byte in "WAYPOINTS".bytes {
      tag = "{Char(byte)} {expected[index]}"
      if is_home {
        expect after.text_at(after.layout.swimming(index)) == tag
      } else {
        expect after.stragglers()[index].starts_with("{tag} ")
      }
    }
  }
}

test "on a small phone, what's written on the canvas is clear of its top and bottom" {
  set_time_limit(120s)
  (width, height) = each((320, 568), (800, 380))
  words = each("pointy paws", "paws pointy")
  tab = open_game(is_touch: true)
  tab.resize(width, height)
  painting = painted_by_spelling(tab, words)
  expect painting.labels.size == 2 + 9 * 3 + 3

  // A tag is 15 pixels high.
  cut_off = painting.labels.filter(label => not 8.0 <= label.at.y <= painting.layout.height - 7.0)
  expect cut_off.map(label => copy label.text) == []
}
