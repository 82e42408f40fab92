// How the picture moves from frame to frame. None of this affects the game.
import ./air { Air }
import ./layout { Layout, Point }
import ./paint { mixed }
import ./pointer { Grip }
import ./scene { Member, Scene }

// `beat` is the angle of the wings' cycle, and `tilt` how far the goose has turned from south.
pub data Bird { at: Point, beat: F64, tilt: F64 = 0.0, size: F64 = 1.0 }

// `distance` is how far the ground has moved, and `progress` follows the scene's. `rush` rises to
// 1 while a day is flown, and `landing` does once the flock is home.
pub data Motion {
  birds: List<Bird> = [],
  air: Air = Air {},
  time: F64 = 0.0,
  distance: F64 = 0.0,
  progress: F64 = 0.0,
  rush: F64 = 0.0,
  landing: F64 = 0.0,
}

// The time that a frame covers. For someone who has asked for less motion, everything goes
// straight to where it belongs, and nothing moves by itself.
pub data Frame { elapsed: F64, is_still: Bool }

fn Frame.seconds(self) -> F64 {
  if @is_still { 0.0 } else { @elapsed }
}

// How much of the way to its goal a value moves in this frame, whatever the frame rate.
fn Frame.share(self, rate: F64) -> F64 {
  if @is_still { 1.0 } else { 1.0 - (-rate * @elapsed).exp() }
}

const idle_speed = 16.0
const flying_speed = 750.0

pub fn Motion.advance(edit self, layout: Layout, scene: Scene, grip: Grip?, frame: Frame) {
  @time += frame.seconds()
  @rush =
    mixed(@rush, if scene.is_flying and not frame.is_still { 1.0 } else { 0.0 }, frame.share(3.0))
  @landing = mixed(@landing, if scene.is_home() { 1.0 } else { 0.0 }, frame.share(1.8))
  @distance += mixed(idle_speed, flying_speed, @rush) * (1.0 - @landing) * frame.seconds()
  @progress = mixed(@progress, scene.progress, frame.share(2.0))
  @air.advance(scene.weather else :calm, frame.share(2.5), frame.seconds())
  for index, member in scene.members {
    goal = if scene.is_home() { layout.swimming(index) } else { layout.spot(member.place, index) }
    if index == @birds.size { @birds.push(Bird { at: goal, beat: F64(index) * 2.4 }) }
    @birds[index].fly_toward(goal, member, layout.unit(), frame)
    @birds[index].beat += @rush * 8.0 * frame.seconds()
    if grip is some(held) and held.carried() == member.goose {
      @birds[index] = Bird { ..@birds[index], at: held.at, tilt: 0.0 }
    }
  }
}

fn Bird.fly_toward(edit self, goal: Point, member: Member, unit: F64, frame: Frame) {
  @at = @at.toward(goal, frame.share(7.0))
  @tilt = mixed(@tilt, ((@at.y - goal.y) / unit * 0.5).clamp(-0.6, 0.6), frame.share(12.0))

  // A goose rises toward us as it joins the V.
  @size = mixed(@size, if member.place == :straggling { 1.0 } else { 1.22 }, frame.share(7.0))

  // The harder a place is, the faster its goose beats its wings.
  @beat += frame.seconds() * (5.0 - F64(member.change) * 0.8)
}

// How firmly the geese are on the water, which is only at the very end of the landing.
pub fn Motion.afloat(self) -> F64 { ((@landing - 0.85) * 8.0).clamp(0.0, 1.0) }

pub fn Motion.spread_of(self, bird: Bird) -> F64 {
  mixed(0.85 + 0.2 * bird.beat.sin(), 0.22, @afloat())
}
