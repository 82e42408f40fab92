// Paints one frame, from the ground up.
import browser
import ./air { draw_air }
import ./goose_art { draw_goose, draw_shadow }
import ./labels { draw_badge, draw_places, draw_tag }
import ./land { draw_land }
import ./layout { Layout }
import ./motion { Bird, Motion }
import ./paint { Pen }
import ./scene { Scene }

pub fn draw_picture(pen: Pen, layout: Layout, scene: Scene, motion: Motion) {
  draw_land(pen, layout, motion.distance, motion.progress)
  draw_air(pen, layout, motion.air, motion.distance, motion.time)

  unit = layout.unit()
  for bird in motion.birds {
    draw_at(pen, bird, unit * 0.6, unit * 0.6, () => draw_shadow(pen, bird.spread()))
  }

  draw_places(pen, layout, scene)
  for bird in motion.birds {
    draw_at(pen, bird, 0.0, unit * bird.size, () => draw_goose(pen, bird.spread()))
  }

  for index, bird in motion.birds {
    draw_badge(pen, bird.at, unit, scene.members[index])
    draw_tag(pen, bird.at, unit, scene.members[index])
  }
}

// Draws goose art at this length, where the bird is, or `offset` down and to the right of it.
fn draw_at(pen: Pen, bird: Bird, offset: F64, length: F64, draw: fn()) {
  pen.save()
  pen.translate(bird.at.x + offset * 0.6, bird.at.y + offset)
  pen.rotate(bird.tilt)
  pen.scale(length / 100.0, length / 100.0)
  draw()
  pen.restore()
}
