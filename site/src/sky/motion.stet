// How the picture moves from frame to frame. None of this affects the game.
import ./layout { Layout, Point }
import ./paint { eased }
import ./scene { Scene }

// `beat` is the angle of the wings' cycle, and `tilt` how far the goose has turned from south.
pub data Bird { at: Point, beat: F64, tilt: F64 = 0.0 }

pub data Motion { birds: List<Bird> = [], time: F64 = 0.0 }

pub fn Motion.advance(edit self, layout: Layout, scene: Scene, seconds: F64) {
  @time += seconds
  for index, member in scene.members {
    goal = layout.spot(member.place, index)
    if index == @birds.size { @birds.push(Bird { at: goal, beat: F64(index) * 2.4 }) }

    edit bird = @birds[index]
    bird.tilt =
      eased(bird.tilt, ((bird.at.y - goal.y) / layout.unit() * 0.4).clamp(-0.6, 0.6), 12.0, seconds)
    bird.at = Point {
      x: eased(bird.at.x, goal.x, 7.0, seconds),
      y: eased(bird.at.y, goal.y, 7.0, seconds),
    }

    // The harder a place is, the faster its goose beats its wings.
    bird.beat += seconds * (5.0 - F64(member.change) * 0.8)
  }
}

pub fn Bird.spread(self) -> F64 { 0.8 + 0.2 * @beat.sin() }
