// What a day's flight does to a goose's energy, in each place and each kind of weather.
import ./formation { Place, Side }

// `west` and `east` are added to what a place in that arm gives in calm air.
pub table Weather | title: Str  | lead: Int | west: Int | east: Int | straggling: Int {
  calm            | "Calm"      | -6        | 0         | 0         | -1
  tailwind        | "Tailwind"  | -4        | 0         | 0         | 0
  thermals        | "Thermals"  | -5        | 1         | 1         | 0
  headwind        | "Headwind"  | -8        | 0         | 0         | -2
  west_wind       | "West wind" | -6        | -2        | 0         | -1
  east_wind       | "East wind" | -6        | 0         | -2        | -1
}

// The slipstream improves down an arm, as far as its fourth place.
const most_rest = 3

// This one function gives both the numbers that are previewed and the ones that are applied.
pub fn Weather.change(self, place: Place) -> Int {
  match place {
    :lead => @lead
    :arm(side, rank) => min(rank, most_rest) + @shift(side)
    :straggling => @straggling
  }
}

pub fn Weather.shift(self, side: Side) -> Int {
  if side == :west { @west } else { @east }
}

// What this weather adds to both arms alike.
pub fn Weather.shared_shift(self) -> Int {
  if @west == @east { @west } else { 0 }
}

// The arm that a crosswind punishes.
pub fn Weather.windward(self) -> Side? {
  match self {
    :west_wind => Side.west
    :east_wind => Side.east
    else => none
  }
}

pub proof fn leading_is_the_most_exhausting(weather: Weather, place: Place) {
  claim weather.change(:lead) < 0
  claim place == :lead or weather.change(:lead) < weather.change(place)
}

pub proof fn the_back_is_restful(weather: Weather, side: Side, ahead: Size, behind: Size) {
  claim if ahead <= behind {
    weather.change(:arm(side, ahead)) <= weather.change(:arm(side, behind))
  }

  claim if behind >= 3 { weather.change(:arm(side, behind)) > 0 }
}

pub proof fn a_crosswind_punishes_one_arm(weather: Weather, side: Side, rank: Size) {
  claim if weather.windward() == side {
    weather.change(:arm(side, rank)) < Weather.calm.change(:arm(side, rank))
      and weather.change(:arm(side.other(), rank)) == Weather.calm.change(:arm(side.other(), rank))
  }

  claim if weather.windward() is none {
    weather.change(:arm(:west, rank)) == weather.change(:arm(:east, rank))
  }
}

// The numbers that README.md gives.
pub proof fn calm_air_and_crosswinds(side: Side, rank: Size) {
  require rank < 5

  spec in_calm = [0, 1, 2, 3, 3][rank]
  claim Weather.calm.change(:lead) == -6 and Weather.calm.change(:straggling) == -1
  claim Weather.calm.change(:arm(side, rank)) == in_calm
  claim Weather.west_wind.change(:arm(:west, rank)) == in_calm - 2
  claim Weather.east_wind.change(:arm(:east, rank)) == in_calm - 2
}
