// Everything that the player does that's saved.
import ./course { Course }
import ./formation { Formation }
import ./route { Route }

// The V that's being worked on, which isn't saved yet, and its day, counting from 0.
pub data Sketch { day: Int, formation: Formation }

// A move that leaves the day brings its sketch, so that the V reaches the plans and the notebook.
pub type Move =
  | leave_day(Sketch)
  // Back to when only this many days had been flown.
  | go_back(Sketch, days: Size)
  // Start over gives the flock's own seed, and New weather another.
  | set_out(Sketch, seed: Int)
  // The V becomes a flown day, and not a plan.
  | fly(Formation)
  // The hint replaces today's V, which isn't noted.
  | take_hint(way: Route)
  // Any other help. The player is still working on the V, so that isn't saved.
  | take_help
  // The day has been left by a move of its own.
  | choose_flock(Course)
