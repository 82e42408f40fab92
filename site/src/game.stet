// The game's state, and everything that the player can do to it.
import ./rules/course { Course }
import ./rules/draft { Draft }
import ./rules/formation { Goose }
import ./rules/journey { Journey }
import ./sky/scene { Scene }

pub var journey = Journey(Course.waypoints.route(1))
pub var draft = Draft {}

pub live scene = Scene(@journey, @draft)

pub fn type_letter(goose: Goose) {
  if @journey.route.flock.geese.has(goose) {
    @draft.type_letter(goose) catch _ {}
  }
}
