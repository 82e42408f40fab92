// How a flock came home, and the feathers that it earns.
import ./journey { Journey }
import ./route { energy_after }

pub const most_feathers = 3

pub type Feathers = Int where 0 <= it <= most_feathers

// `target` is the energy that the known way comes home with.
pub data Score { is_home: Bool, was_helped: Bool, energy: Int, target: Int }

pub fn Score.new(journey: Journey, was_helped: Bool) -> Score {
  route = journey.route
  Score {
    is_home: journey.is_home(),
    was_helped,
    energy: route.flock.geese.sum(goose => journey.energy(goose)),
    target: route.flock.geese.sum(goose => energy_after(route.known_way, goose)),
  }
}

pub fn Score.meets_target(self) -> Bool { @energy >= @target }

pub fn Score.feathers(self) -> Feathers {
  if not @is_home { return 0 }
  1 + (if @was_helped { 0 } else { 1 }) + (if @meets_target() { 1 } else { 0 })
}
