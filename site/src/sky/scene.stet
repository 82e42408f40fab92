// All that the canvas shows of the game, as plain values.
import ../rules/draft { Draft }
import ../rules/formation { Goose, Place }
import ../rules/outlook { Outlook }
import ../rules/weather { Weather }
import ./layout { places_in_the_v }

// There's no energy on an unchecked day.
pub data Member { goose: Goose, place: Place, energy: Int?, change: Int, has_led: Bool }

// There's no weather once the flock is home. `progress` goes from 0 in the north to 1 at home.
pub data Scene {
  members: List<Member>,
  draft: Draft,
  weather: Weather?,
  progress: F64,
  // The day that's shown, counting from 0, unless it's today.
  later_day: Int?,
  is_flying: Bool = false,
}

pub fn Scene.new(outlook: Outlook, draft: Draft) -> Scene {
  // The canvas and the controls are given each goose's own place, energy and preview.
  claim result.members.map(member => member.goose) == outlook.settled.route.flock.geese
  claim every member in result.members {
    member.place == draft.formation.place_of(member.goose)
      and member.energy == outlook.energy(member.goose)
      and member.change == outlook.preview(draft.formation, member.goose)
  }

  claim result.weather == outlook.weather()

  route = outlook.settled.route
  members = route.flock.geese.map(goose => Member {
    goose,
    place: draft.formation.place_of(goose),
    energy: outlook.energy(goose),
    change: outlook.preview(draft.formation, goose),
    has_led: outlook.settled.has_led(goose),
  })

  Scene {
    members,
    draft,
    weather: outlook.weather(),
    progress: F64(outlook.day) / F64(route.days()),
    later_day: if outlook.is_today() { none } else { outlook.day },
  }
}

// The day that has just been flown, shown on its way to `after`.
pub fn Scene.flying_to(take self, after: Scene) -> Scene {
  Scene { ..self, progress: after.progress, is_flying: true }
}

// The places in the V that no goose has, each with the change that it would give.
pub fn Scene.open_places(self) -> List<(Place, Int)> {
  claim every (place, change) in result {
    @weather is some(today) and change == today.change(place)
  }

  weather = @weather else return []
  open = places_in_the_v().filter(place => not @members.any(member => member.place == place))
  open.map(place => (place, weather.change(place)))
}

pub fn Scene.is_home(self) -> Bool { @weather is none }

pub fn Member.would_wear_out(self) -> Bool { @energy is some(energy) and energy + @change <= 0 }
