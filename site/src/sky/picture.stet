// Paints one frame, from the ground up.
import browser
import ./air { draw_air }
import ./goose_art { draw_goose, draw_shadow }
import ./labels { draw_badge, draw_pencil_marks, draw_places, draw_tag }
import ./lake { draw_lake, draw_ripples }
import ./land { draw_land, zoom_of }
import ./layout { Layout }
import ./motion { Bird, Motion }
import ./paint { Pen }
import ./scene { Scene }

pub fn draw_picture(pen: Pen, layout: Layout, scene: Scene, motion: Motion) {
  draw_ground(pen, layout, motion)
  draw_air(pen, layout, motion.air, motion.distance, motion.time)
  draw_dusk(pen, layout, motion.rush)
  draw_pencil_marks(pen, layout, scene)
  draw_places(pen, layout, scene)

  unit = layout.unit()
  for bird in motion.birds {
    draw_at(pen, bird, 0.0, unit * bird.size, () => draw_goose(pen, motion.spread_of(bird)))
  }

  for index, bird in motion.birds {
    draw_badge(pen, bird.at, unit, scene.members[index])
    draw_tag(pen, bird.at, unit, scene.members[index], not scene.is_home())
  }
}

fn draw_ground(pen: Pen, layout: Layout, motion: Motion) {
  // The land keeps pace with the lake as that comes into view.
  approach = layout.width * 1.1
  draw_land(
    pen,
    layout,
    motion.distance + motion.landing * approach / zoom_of(layout),
    motion.progress,
  )
  if motion.landing > 0.01 { draw_lake(pen, layout, (1.0 - motion.landing) * approach) }

  unit = layout.unit()
  for index, bird in motion.birds {
    drop = unit * 0.6 * (1.0 - motion.landing)
    draw_at(pen, bird, drop, unit * 0.6, () => draw_shadow(pen, motion.spread_of(bird)))
    if motion.afloat() > 0.5 {
      draw_ripples(pen, bird.at, unit, motion.time + F64(index) * 1.3)
    }
  }
}

// The sun sets in the west as each day is flown.
fn draw_dusk(pen: Pen, layout: Layout, depth: F64) {
  if depth < 0.01 { return }
  dusk = pen.create_linear_gradient(0, 0, 0, layout.height)
  dusk.add_color_stop(0, "rgb(255 150 80 / {0.5 * depth})")
  dusk.add_color_stop(1, "rgb(80 60 150 / {0.45 * depth})")
  pen.fill_style = dusk
  pen.fill_rect(0, 0, layout.width, layout.height)
}

// Draws goose art at this length, where the bird is, or `offset` down and to the right of it.
fn draw_at(pen: Pen, bird: Bird, offset: F64, length: F64, draw: fn()) {
  pen.save()
  pen.translate(bird.at.x + offset * 0.6, bird.at.y + offset)
  pen.rotate(bird.tilt)
  pen.scale(length / 100.0, length / 100.0)
  draw()
  pen.restore()
}
