// What a press, a drag and a release on the canvas mean.
import ../rules/formation { Goose, Place, Side }
import ./layout { Layout, Point, places_in_the_v }
import ./scene { Scene }

pub type Gesture = pick(Goose) | move(Goose, Place) | choose_side(Side)

// A pointer that's down. Once it has moved far enough, it's dragging whichever goose it landed on.
pub data Grip { pointer: Int, goose: Goose?, start: Point, at: Point, is_dragging: Bool = false }

const least_drag = 8.0

pub fn Grip.new(pointer: Int, at: Point, layout: Layout, scene: Scene) -> Grip {
  Grip { pointer, goose: goose_at(at, layout, scene), start: at, at }
}

pub fn Grip.move_to(edit self, at: Point) {
  @at = at
  if at.distance_to(@start) > least_drag { @is_dragging = true }
}

pub fn Grip.carried(self) -> Goose? {
  if @is_dragging { @goose } else { none }
}

pub fn Grip.released(self, layout: Layout) -> Gesture? {
  place = place_at(@at, layout)
  if @carried() is some(goose) { return Gesture.move(goose, place) }
  if @goose is some(goose) { return Gesture.pick(goose) }
  if place is :arm(side, _) and not @is_dragging { return Gesture.choose_side(side) }
  none
}

// A goose is found where it's heading, so that a quick second click doesn't catch one in passing.
pub fn goose_at(at: Point, layout: Layout, scene: Scene) -> Goose? {
  spots =
    List.filled_by(scene.members.size, index => layout.spot(scene.members[index].place, index))
  scene.members[try nearest(spots, at, layout.unit() * 0.6)].goose
}

// Anywhere that isn't near the V is for straggling.
pub fn place_at(at: Point, layout: Layout) -> Place {
  places = places_in_the_v()
  index = nearest(places.map(place => layout.spot(place, 0)), at, layout.unit() * 0.75)
  places[index else return :straggling]
}

fn nearest(spots: [Point], at: Point, reach: F64) -> Size? {
  var best: Size? = none, least = reach
  for index, spot in spots {
    if spot.distance_to(at) < least {
      best = index
      least = spot.distance_to(at)
    }
  }

  best
}
