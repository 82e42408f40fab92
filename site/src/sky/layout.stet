// Where each place is on the canvas. South is to the left, so both words read from left to right,
// and the west arm is the upper one.
import ../rules/formation { Place, Side, arm_length }

pub data Point { x: F64, y: F64 }

pub fn Point.distance_to(self, other: Point) -> F64 { (@x - other.x).hypot(@y - other.y) }

pub fn Point.toward(self, goal: Point, share: F64) -> Point {
  Point { x: @x + (goal.x - @x) * share, y: @y + (goal.y - @y) * share }
}

// The canvas's size, in CSS pixels.
pub data Layout { width: F64, height: F64 }

// The flock keeps to a box in the middle, so that the V has a good shape in any window.
fn Layout.box_width(self) -> F64 { min(@width, @height * 1.6) }
fn Layout.box_height(self) -> F64 { min(@height, @width * 1.05) }

// The room that one goose takes.
pub fn Layout.unit(self) -> F64 { min(0.122 * @box_width(), 0.135 * @box_height()) }

// `across` goes from 0 to 1 over the box, and `down` from -0.5 to 0.5.
fn Layout.point(self, across: F64, down: F64) -> Point {
  Point { x: @width / 2.0 + (across - 0.5) * @box_width(), y: @height / 2.0 + down * @box_height() }
}

pub fn Layout.lead(self) -> Point { @point(0.11, 0.0) }

pub fn Layout.in_arm(self, side: Side, rank: Size) -> Point {
  steps = F64(rank + 1)
  @point(0.11 + 0.142 * steps, if side == :west { -0.08 * steps } else { 0.08 * steps })
}

// Each goose has its own spot for straggling, so the others don't shuffle about when it leaves.
// Read in rows, they spell the flock's name.
pub fn Layout.straggling(self, index: Size) -> Point {
  (row, column) = (index / 3, index % 3)
  nudge = if row == 1 { -0.065 } else { 0.0 }
  @point(0.645 + 0.14 * F64(column) + nudge, 0.135 * F64(row - 1) + 0.012 * F64(column - 1))
}

// A point of the lake at home. Its shore is at a `reach` of 1.
pub fn Layout.on_lake(self, angle: F64, reach: F64) -> Point {
  radius = reach * (1.0 + 0.07 * (angle * 3.0 + 1.0).sin() + 0.04 * (angle * 5.0).sin())
  @point(0.5 + 0.5 * radius * angle.cos(), 0.4 * radius * angle.sin())
}

// At home, the geese swim in three rows that spell the flock's name.
pub fn Layout.swimming(self, index: Size) -> Point {
  (row, column) = (F64(index / 3 - 1), F64(index % 3 - 1))
  @point(0.5 + 0.2 * column + 0.045 * row, 0.165 * row - 0.025 * column)
}

// `index` is the goose's position in its flock.
pub fn Layout.spot(self, place: Place, index: Size) -> Point {
  match place {
    :lead => @lead()
    :arm(side, rank) => @in_arm(side, rank)
    :straggling => @straggling(index)
  }
}

pub fn places_in_the_v() -> List<Place> {
  var places: List<Place> = [:lead]
  for side in Side.all {
    for rank in 0..arm_length { places.push(:arm(side, rank)) }
  }

  places
}
