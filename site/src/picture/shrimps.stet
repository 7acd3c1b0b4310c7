// Shrimp, both those that peep out of crevices and those that are on the run.
import gpu
import graphics { RenderPass }
import shading { Camera2d, Quad, Rgba, Vec2, direction, rgb, sin, smoothstep, transparent, vec2 }
import ../life/habitat { Habitat }
import ../life/shrimp { Runaway }
import ./shapes { as_seen, ellipse, is_in_view, paint, segment }
import ./water { Water }

// No more than this many can be seen in one crevice.
const most_on_show = 7
const open_size: F32 = 0.22

// `size` is the length from its middle to its nose.
pub data Figure { at: Vec2, facing: Vec2, size: F32, stroke: F32, light: F32 = 1 }

pub fn Figure.of(runaway: Runaway) -> Figure {
  body = runaway.body
  Figure { at: body.at, facing: body.facing, size: open_size, stroke: body.stroke, light: 1.25 }
}

// They sit in a ring with their tails together, and fidget. They glow at night, or the dark
// would hide them from the viewer too.
pub fn in_hiding(habitat: Habitat, view: Camera2d, water: Water) -> List<Figure> {
  var figures = List<Figure>()
  light = 0.75 + water.light.night * 2.5
  for crevice, at in habitat.reef.crevices {
    if not is_in_view(view, at, 1) { continue }
    for place in 0..min(habitat.ledger.hidden[crevice], most_on_show) {
      stroke = F32(habitat.time) * 1.3 + F32(crevice % 100 + place)
      facing = direction(F32(crevice % 100) + F32(place) * 2.4 + sin(stroke) * 0.15)
      figures.push(Figure { at: at + facing * 0.14, facing, size: 0.115, stroke, light })
    }
  }

  figures
}

// Shrimp that are on their way out of sight: into a hunter's mouth, or from the viewer's hand into
// a crevice.
pub fn vanishing(habitat: Habitat) -> List<Figure> {
  var figures = List<Figure>()
  for event in habitat.news {
    seconds: F32 = match event.what {
      :eaten(_, _, _) => 0.35
      :stocked(_) => 0.7
      else => continue
    }

    gone = F32(habitat.time - event.time) / seconds
    if gone > 0.95 { continue }
    facing = (event.to - event.from).normalize_or_zero()
    size = open_size * (1 - gone.powi(3))
    figures.push(Figure { at: event.from.mix(event.to, gone), facing, size, stroke: gone * 20 })
  }

  figures
}

// A banded body that flexes, with a fan for a tail and two long feelers.
fn Figure.color_at(self, at: Vec2, water: Water) -> Rgba {
  straight = as_seen(at - @at, @facing) / @size
  spot = straight - vec2(0, min(straight.x - 0.4, 0).powi(2) * sin(@stroke) * 0.28)
  mirrored = vec2(spot.x, spot.y.abs())
  trunk = ellipse(spot, vec2(1, 0.27 + spot.x.clamp(-1, 1) * 0.08))
  tail = ellipse((mirrored - vec2(-1.05, 0.13)).rotate(direction(0.6)), vec2(0.26, 0.12))
  feeler = segment(mirrored - vec2(0, spot.x.powi(2) * 0.2), vec2(0.8, 0), vec2(2, 0.15)) - 0.025
  legs = max(
    ellipse(spot - vec2(0.2, 0), vec2(0.65, 0.6)),
    sin(spot.x * 20 + mirrored.y * 7) * 0.06 + 0.03,
  )

  band = smoothstep(-0.2, 0.3, sin(spot.x * 9.5)) * water.detail(@size * 0.4)
  shell = rgb(1, 0.62, 0.62).mix(rgb(1, 0.12, 0.17), band) * @light
  limbs =
    paint(transparent, rgb(1, 0.85, 0.8) * @light, water.cover(min(feeler, legs) * @size) * 0.6)
  body = paint(limbs, shell, water.cover(min(trunk, tail) * @size))
  paint(
    body,
    rgb(0.02, 0, 0.02),
    water.cover(((mirrored - vec2(0.75, 0.2)).length() - 0.08) * @size) * water.detail(@size * 0.3),
  )
}

pub fn draw(edit pass: RenderPass, figures: [Figure], water: Water) {
  pass.draw_quads(
    gpu.Buffer.of(figures),
    :premultiplied,
    figure => Quad.square(figure.at, figure.size * 2.3),
    (pixel, figure) => figure.color_at(pixel.position_2d(), water),
  )
}
