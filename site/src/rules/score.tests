import ./samples { known_days, ten_day_route }
import ./trip { Trip }
import ./words { Words }

test "feathers are for getting home, for needing no help, and for matching the known way" {
  home = Trip { days: known_days() }.resume(ten_day_route())
  expect Score(home, false) == Score { is_home: true, was_helped: false, energy: 101, target: 101 }
  expect Score(home, false).feathers() == 3 and Score(home, true).feathers() == 2
  expect Score(home.rewound_to(9), false).feathers() == 0

  // IN and IT leave O and S straggling, which costs 2 beside ION and ITS.
  var days = known_days()
  days[9] = Words { west: "IN", east: "IT" }
  thin = Trip { days }.resume(ten_day_route())
  expect Score(thin, true).energy == 99 and Score(thin, true).feathers() == 1
}
