// A day has to be readable and playable on a small screen, without scrolling.
import test_tabs { BoundingBox, BrowserTab, css }
import ./player {
  card, energies, goose_key, measure, open_after, open_game, plan, plans, spell, storage_key,
}
import ./rules/released { released_logbook }
import ./rules/samples { wasteful_days }
import ./sky/layout { places_in_the_v }

with test_tabs

fn is_inside(box: BoundingBox, width: Int, height: Int) -> Bool {
  box.x >= 0.0
    and box.y >= 0.0
    and box.x + box.width <= F64(width)
    and box.y + box.height <= F64(height)
}

test "POINTY and PAWS can be seen and flown on a small phone, either way up" {
  set_time_limit(120s)
  (width, height) = each((320, 568), (800, 380))
  tab = open_game()
  tab.resize(width, height)
  spell(tab, "pointy paws")
  parts = [
    "#game > header button",
    ".forecast li",
    "canvas",
    ".word",
    ".goose",
    ".remark",
    ".actions .primary",
  ]
  cut_off = parts.filter(
    part => not tab.bounding_boxes(css(part)).all(box => is_inside(box, width, height))
  )
  expect cut_off == []
  tab.click("Fly")
  expect energies(tab) == "12 11 14 5 11 12 13 14 13"
}

test "WASP WIN can be seen and flown in a nearly square window, today and on the next day's card" {
  set_time_limit(3m)
  tab = open_game(is_touch: each(false, true))
  var found = List<Text>()
  for number in 1..=2 {
    plan(tab, number, "wasp win")
    for (width, height) in [
      (683, 700), (641, 660), (744, 744), (768, 770), (640, 700), (701, 700),
    ] {
      tab.resize(width, height)
      for part in misfits(tab, width, height) { found.push("{part} at {width}x{height}") }
    }
  }

  expect found == []
}

fn tap_words(tab: BrowserTab, west: Str, east: Str) {
  for goose in west.bytes { tab.tap(goose_key(goose)) }
  tab.tap("Next word")
  for goose in east.bytes[1..] { tab.tap(goose_key(goose)) }
}

test "four days can be planned by touch alone on a small phone, either way up" {
  set_time_limit(3m)
  (width, height) = each((320, 568), (800, 380))
  tab = open_game(is_touch: true)
  tab.resize(width, height)
  for next in [card(2), "Pencil in", "Pencil in"] {
    tap_words(tab, "WASP", "WIN")
    expect misfits(tab, width, height) == []
    tab.tap(next)
  }

  tap_words(tab, "ON", "OATS")
  expect plans(tab) == "W good, W good, W refused, O unchecked" and tab.is_enabled("Pencil in")
  expect misfits(tab, width, height) == []
  tab.tap("Notebook")
  expect not tab.overflows_horizontally(css("dialog"))
  tab.tap("WASP · WIN")
  expect plans(tab) == "W good, W good, W refused, W unchecked"
}

// These are the situations that need the most room.
type Situation =
  | longest_remark
  | unchecked_longest_remark
  | long_word_in_a_crosswind
  | grounded
  | end_of_the_longest_route
  | landing_in_pencil
  | unchecked_day_while_grounded
  | home

fn open_at(situation: Situation, is_touch: Bool) -> BrowserTab {
  days = match situation {
    :long_word_in_a_crosswind => 3
    :grounded | :unchecked_day_while_grounded => wasteful_days.size
    else => 0
  }

  tab = open_after(wasteful_days[..days], is_touch: is_touch)
  if situation is :end_of_the_longest_route | :landing_in_pencil | :home {
    tab.store(
      :local,
      storage_key,
      released_logbook.replace(`"course":"waypoints"`, `"course":"dragonfly"`),
    )
  }

  match situation {
    :long_word_in_a_crosswind => spell(tab, "pointy paws")
    :grounded => spell(tab, "on")
    :end_of_the_longest_route => tab.click("Go back a day")
    :landing_in_pencil => for key in ["ctrl+z", "ctrl+z", "right"] { tab.press(key) }
    :unchecked_day_while_grounded => {
      plan(tab, 2, "wasp win")
      expect plans(tab) == "no plan, W unchecked"
    }
    :unchecked_longest_remark => plan(tab, 4, "paint")
    :longest_remark | :home => {}
  }

  tab
}

// The parts that run off the screen, spill out of their boxes, or cover a place in the V.
fn misfits(tab: BrowserTab, width: Int, height: Int) -> List<Text> {
  parts: List<Text> = ["html", "h1", "h2", "button", "li", "canvas", "[role=status]"]
  var found = parts.filter(part => {
    tab.overflows_horizontally(css(part))
      or not tab.bounding_boxes(css(part)).all(box => is_inside(box, width, height))
  })

  if not tab.is_visible(css(".reminder")) { return found }
  if tab.overflows_horizontally(css(".plan")) { found.push(".plan") }
  (layout, sky) = (measure(tab), tab.bounding_box(css("canvas")))
  (reach, reminder) = (layout.unit() * 0.25, tab.bounding_box(css(".reminder")))
  for place in places_in_the_v() {
    at = layout.spot(place, 0)
    spot = BoundingBox {
      x: sky.x + at.x - reach,
      y: sky.y + at.y - reach,
      width: reach * 2.0,
      height: reach * 2.0,
    }

    if spot.overlaps(reminder) { found.push(".reminder") }
  }

  found
}

const screens: [(Int, Int)] = [
  (320, 568), (320, 661), (360, 640), (390, 844), (641, 641), (768, 770), (768, 1024), (667, 375),
  (800, 380), (932, 441), (932, 501), (1024, 621), (1280, 720),
]

test "in every situation, on every screen, by mouse or by touch, all of the game fits" {
  set_time_limit(5m)
  tab = open_at(each(Situation.all), each(false, true))
  var found = List<Text>()
  for (width, height) in screens {
    tab.resize(width, height)
    for part in misfits(tab, width, height) { found.push("{part} at {width}x{height}") }
  }

  expect found == []
}
