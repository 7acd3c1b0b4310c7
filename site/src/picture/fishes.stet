// The fish, from above. On a fish, x runs from -1 at the tail to 1 at the nose, and y is the
// distance from its spine in the same units.
import gpu
import graphics { RenderPass }
import shading {
  Quad, Rgb, Rgba, Vec2, cos, direction, fract, mix, rgb, saturate, sin, smoothstep, transparent,
  vec2,
}
import ../life/body { Body }
import ../life/fish { Fish }
import ../life/species { Species }
import ./shapes { as_seen, ellipse, paint, segment }
import ./water { Water, shadow_slant }

// The color by which a species is known, on its body, its signals and its tracks.
pub table livery(species: Species) -> Rgb {
  :goatfish => rgb(1, 0.66, 0.02)
  :wrasse   => rgb(0.72, 0.16, 1)
  :grouper  => rgb(0.04, 0.24, 1)
  :sergeant => rgb(0.85, 0.92, 0.9)
}

// `girth` is half of the body's width, and `fork` is how deeply the tail is notched.
data Build { girth: F32, fork: F32, fin: Rgb }

table build_of(species: Species) -> Build {
  :goatfish => Build { girth: 0.25, fork: 0.3, fin: rgb(1, 0.85, 0.25) }
  :wrasse   => Build { girth: 0.24, fork: 0.2, fin: rgb(1, 0.3, 0.7) }
  :grouper  => Build { girth: 0.3, fork: -0.04, fin: rgb(0.1, 0.45, 1) }
  :sergeant => Build { girth: 0.35, fork: 0.24, fin: rgb(0.55, 0.65, 0.7) }
}

pub data Figure {
  body: Body,
  species: Species,
  size: F32,
  build: Build,
  color: Rgb,
  is_signaling: Bool,
}

pub fn Figure.of(fish: Fish) -> Figure {
  Figure {
    body: fish.body,
    species: fish.species,
    size: fish.species.length / 2,
    build: build_of(fish.species),
    color: livery(fish.species),
    is_signaling: fish.signal() is not none,
  }
}

// Takes out the wave that runs down its body, and the curve of its turn.
fn Figure.straighten(self, at: Vec2) -> Vec2 {
  spot = as_seen(at - @body.at, @body.facing) / @size
  effort = if @is_signaling { 1 } else { saturate(0.35 + @body.velocity.length() * 0.25) }
  wave = sin(@body.stroke + spot.x * 2.6) * ((1 - spot.x).powi(2) * 0.06 + 0.01) * effort
  spot - vec2(0, wave + @body.turning.clamp(-5, 5) * (spot.x - 0.3).powi(2) * 0.05)
}

fn Figure.half_width(self, x: F32) -> F32 {
  head = saturate(1 - (max(x - 0.35, 0) / 0.65).powi(2)).pow(0.65)
  @build.girth * head * mix(0.24, 1, smoothstep(-0.75, 0.35, x))
}

fn Figure.markings(self, x: F32, y: F32, flank: F32) -> Rgb {
  match @species {
    :goatfish => @color.mix(rgb(1, 0.95, 0.6), smoothstep(0.2, 0.05, (flank - 0.5).abs()) * 0.7)
    :wrasse => @color.mix(
      rgb(0.1, 1, 0.8),
      smoothstep(0.3, 0.8, sin(x * 17 + y * 22)) * smoothstep(0.3, 0.55, x),
    )
    :grouper => {
      freckle = (vec2(x, y).rotate(vec2(5, 5)).map(fract) - 0.5).length()
      (@color * 0.6).mix(rgb(0.35, 0.95, 1.2), smoothstep(0.28, 0.16, freckle))
    }
    :sergeant => @color.mix(
      rgb(0.01, 0.015, 0.03),
      smoothstep(-0.1, 0.35, cos(x * 17 + flank)) * smoothstep(0.6, 0.5, x),
    )
  }
}

// The tail, the two side fins, and a goatfish's whiskers.
fn Figure.fins(self, x: F32, y: F32, water: Water) -> Rgba {
  trailing_edge = -1.15 + @build.fork * (1 - y / 0.3) + y * y * 0.6
  tail = max(max(y - 0.05 - (-0.55 - x) * 0.58, trailing_edge - x), -1.2 - x)
  flap = 0.85 + sin(@body.stroke) * 0.2 - saturate(@body.velocity.length() / 3) * 0.35
  on_fin = (vec2(x, y) - vec2(0.42, @build.girth * 0.8)).rotate(direction(flap))
  side_fin = ellipse(on_fin + vec2(0.2, 0), vec2(0.27, 0.07 + saturate(-on_fin.x) * 0.14))
  whisker: F32 = if @species is :goatfish {
    segment(vec2(x, y), vec2(0.9, 0.03), vec2(1.2, 0.17)) - 0.012
  } else {
    1
  }

  rays = sin(y / (x + 0.3) * 45) * smoothstep(-0.5, -0.7, x) * water.detail(0.03)
  paint(
    transparent,
    @build.fin * (0.9 + rays * 0.2),
    water.cover(min(min(tail, side_fin), whisker) * @size) * 0.85,
  )
}

fn Figure.color_at(self, at: Vec2, water: Water) -> Rgba {
  spot = @straighten(at)
  (x, y) = (spot.x, spot.y.abs())
  flank = saturate(y / max(@half_width(x), 0.001))
  sunward = as_seen(shadow_slant, @body.facing).y * -spot.y / @build.girth
  light = 1.05 - flank.powi(3) * 0.45 + saturate(sunward) * 0.25
  skin = @color.mix(@markings(x, y, flank), water.detail(0.1)) * light

  outside = max(y - @half_width(x), max(x - 1, -0.72 - x))
  body = paint(@fins(x, y, water), skin, water.cover(outside * @size))
  eye = (vec2(x, y) - vec2(0.72, @build.girth * 0.6)).length()
  ringed = paint(body, rgb(1, 1, 0.9), water.cover((eye - 0.075) * @size) * water.detail(0.04))
  paint(ringed, rgb(0.005, 0.005, 0.01), water.cover((eye - 0.05) * @size) * water.detail(0.04))
}

pub fn draw(edit pass: RenderPass, figures: [Figure], water: Water) {
  pass.draw_quads(
    gpu.Buffer.of(figures),
    :premultiplied,
    figure => Quad.square(figure.body.at, figure.size * 1.4),
    (pixel, figure) => figure.color_at(pixel.position_2d(), water),
  )
}
