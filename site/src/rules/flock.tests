import ./course { Course }
import ./formation { arm_length }
import ./samples { waypoints }

fn can_form(west: Str, east: Str) -> Bool {
  waypoints().can_form(Formation.spelling(west, east) else panic("these make no V"))
}

test "a flock is nine different capital letters" {
  expect Flock.named("MIGRATION") is none
  expect Flock.named("VOYAGERS") is none
  expect Flock.named("waypoints") is none
  expect Flock.named("WAYPOINTS!") is none
}

test "both arms must be built-in words, spelled by this flock" {
  expect can_form("WASP", "WIN")
  expect can_form("YAWP", "YON")
  expect not can_form("WSAP", "WIN")
  expect not can_form("WASP", "WNI")
  expect not can_form("WASP", "W")
  expect not can_form("WASP", "WED")
  expect not waypoints().can_form(Formation())
}

test "ordinary words that players have tried are accepted" {
  (course, word) = each(
    (Course.waypoints, "POINTY"),
    (Course.waypoints, "WINO"),
    (Course.waypoints, "WINOS"),
    (Course.lakefront, "TALKER"),
    (Course.nightjars, "SHAG"),
    (Course.wayfinder, "WAIF"),
    (Course.wayfinder, "DEFRAY"),
    (Course.dragonfly, "FONDLY"),
  )

  expect course.flock().words.has(word)
}

fn words_in(text: Str) -> List<Text> {
  text.replace("\n", " ").trim().split(' ').list().map(word => copy word)
}

test "each course's flock knows just the built-in words that its letters spell" {
  course = each(Course.all)
  strangers = "ABCDEFGHIJKLMNOPQRSTUVWXYZ".bytes.filter(byte => not course.letters.has(byte))
  everyday = words_in(everyday_text).filter(word => not strangers.any(byte => word.has(byte)))
  rare = words_in(rare_text).filter(word => not strangers.any(byte => word.has(byte)))
  expect course.flock().everyday_words == everyday
  expect course.flock().words == (everyday + rare).sorted()
}

// Each of these has been read, and judged not to be an ordinary word.
const odd_forms: Str = """
  ADORNY AIREDY ALONES ALONGY ANEWS ANEWY ARIDY ATOPS AWEDY AWOKES DARNLY DARNY DAWNER DAWNY DEAFY
  DEANY DINERY DRAGLY DRAGY DRAINY DRAWNY DRAWY DREWY DWARFY EARNY FANGLY FANGY FAREDY FAWNY FEARY
  FENDY FIENDY FINDY FINEDY FIREDY FLAGY FLAKS FLANER FLANY FLATER FLEWS FLOGY FLOWNS FOALER FOALY
  FOLDY FOLKER FONDY FONTER FORDLY FORDY FRIEDY FROGLY FROGY FRONDY GIRTS GLADY GLANDY GOADLY GOADY
  GOALY GOLDY GOLFY GRANDY GROANY INFERY INTOS KNEWS KNOTER LANDY LOADY LOAFY LOANY LONES LONGY
  NEARY NIGHS ORALY ORGANY PAINTY PAINY PAWNY PINTY PITYS PONYS POSTY RAIDY RANGLY RANGS REINY RINDY
  ROADLY ROADY SAINTY SAWNY SNAPY SNIPY SOWNY SPANY SPATY SPAWNY SPITY SPOTY STAINY STOPY STOWY
  SWANY SWAPY SWATY TAWNYS THANS TINYS TWINY WADERY WAFERY WAISTY WAITY WANDY WANEDY WANTY WARDY
  WARNY WEAKS WEANY WEIRDY WIDENY WIDERY WINEDY WIREDY WOKENS WOKES WRENY
  """

// There's no dictionary to compare with, but the words that are easiest to overlook can be made.
test "a regular form of an everyday word is accepted, unless it has been ruled out" {
  var overlooked = Set<Text>()
  for course in Course.all {
    flock = course.flock()
    for word in flock.everyday_words.filter(word => word.size >= 4 and not word.ends_with("S")) {
      ends_in_vowel = "AEIOY".has(word[word.size - 1])
      for ending in ["S", "Y", "LY", "ER", "ED"] {
        if ends_in_vowel and ending != "S" { continue }
        form = word + ending
        can_be_spelled = Formation.spelling(form, form[..1]) is not none
          and form.bytes.all(byte => course.letters.has(byte))
        if can_be_spelled and not flock.words.has(form) { overlooked.add(form) }
      }
    }
  }

  for form in words_in(odd_forms) { _ = overlooked.swap_remove(form) }
  expect overlooked.keys().sorted() == []
}

test "every built-in word fits an arm, and is listed once" {
  words = words_in(everyday_text + rare_text)
  expect Set.of(words).size == words.size
  for word in words {
    expect 2 <= word.size <= arm_length + 1
    expect Formation.spelling(word, word[..1]) is not none
  }
}

test "the Vs of some words are the pairs that share only a leader" {
  formations = formations_of(["WASP", "WIN", "WINS", "TIN", "WOT"])
  expect formations.map(it => "{it.word(:west)} {it.word(:east)}").sorted() == [
    "WASP WIN", "WASP WOT", "WIN WASP", "WIN WOT", "WINS WOT", "WOT WASP", "WOT WIN", "WOT WINS",
  ]
}
