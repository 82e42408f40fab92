fn arm_changes(weather: Weather, side: Side) -> List<Int> {
  List.filled_by(5, rank => weather.change(:arm(side, rank)))
}

expect arm_changes(:calm, :west) == [0, 1, 2, 3, 3]
expect arm_changes(:tailwind, :west) == [0, 1, 2, 3, 3]
expect arm_changes(:headwind, :east) == [0, 1, 2, 3, 3]
expect arm_changes(:thermals, :east) == [1, 2, 3, 4, 4]
expect arm_changes(:west_wind, :west) == [-2, -1, 0, 1, 1]
expect arm_changes(:west_wind, :east) == [0, 1, 2, 3, 3]
expect arm_changes(:east_wind, :east) == [-2, -1, 0, 1, 1]
expect Weather.all.map(weather => weather.change(:lead)) == [-6, -4, -5, -8, -6, -6]
expect Weather.all.map(weather => weather.change(:straggling)) == [-1, 0, 0, -2, -1, -1]
