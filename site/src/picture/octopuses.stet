// An octopus is drawn in three parts: its web, eight ribbons for its arms, and its head and mantle.
// They share one skin, so the joins don't show.
import gpu
import graphics { Fragment, Mesh, PipelineOptions, RenderPass }
import math { pi, tau }
import shading {
  Camera2d, Quad, Rgb, Rgba, Vec2, Vec3, Vertex, cos, direction, fract, mix, noise, random, rgb,
  saturate, sin, smoothstep, transparent, vec2,
}
import ../life/body { Body }
import ../life/octopus { Octopus, landing_seconds, pounce_seconds }
import ../life/temper { Swing, Temper, wind_up_seconds }
import ./shapes { as_seen, ellipse, melt, paint }
import ./water { Water, shadow_slant }

const arm_joints = 36

// `flush` is how far the color of a pounce has spread over it, and `darkness` is its anger. In a
// punch, one arm is given over to the `fist` by `clenched`. Those three run from 0 to 1.
pub data Figure {
  body: Body,
  seed: F32,
  jet: F32,
  spread: F32,
  flush: F32,
  darkness: F32,
  fist: Vec2 = vec2(1, 0),
  clenched: F32 = 0,
}

pub fn Figure.of(octopus: Octopus, temper: Temper) -> Figure {
  flush: F32 = if octopus.activity is :pouncing(_) {
    smoothstep(0, landing_seconds, octopus.clock)
      * smoothstep(pounce_seconds, pounce_seconds - 0.7, octopus.clock)
  } else {
    0
  }

  var figure = Figure {
    body: octopus.body,
    seed: random(octopus.id),
    jet: octopus.jet,
    spread: octopus.spread(),
    flush,
    darkness: temper.darkness(),
  }

  if temper.swing is some(swing) { figure.throw(swing) }
  figure
}

// The arm coils up close, shoots out to the fish, and is drawn back.
fn Figure.throw(edit self, swing: Swing) {
  aim = as_seen(swing.aim - @body.at, @body.facing)
  since_blow = swing.clock - wind_up_seconds
  extension = smoothstep(-0.1, 0, since_blow) * smoothstep(0.6, 0.2, since_blow)
  @fist = aim.normalize_or_zero() * mix(0.8, min(aim.length(), 2.7), extension)
  @clenched = smoothstep(0, 0.25, swing.clock) * smoothstep(0.7, 0.4, since_blow)
}

// ## The skin

// At rest it's mottled like the sand. In a pounce, scarlet spreads out from the head, and pale
// waves run through it. Anger turns it a dark plum.
fn Figure.skin(self, spot: Vec2, water: Water) -> Rgb {
  mottle = smoothstep(0.35, 0.7, noise(spot * 8 + @seed * 50)) * water.detail(0.1)
  cell = (spot.rotate(vec2(9, 5)) + noise(spot * 6)).map(fract) - 0.5
  freckle = smoothstep(0.24, 0.14, cell.length()) * water.detail(0.05)
  calm = rgb(0.95, 0.36 + @seed * 0.1, 0.17)
    .mix(rgb(0.72, 0.19, 0.08), mottle * 0.7)
    .mix(rgb(1, 0.75, 0.55), freckle * 0.6)

  wave = smoothstep(0.55, 1, sin(spot.length() * 9 - water.time * 8))
  flushed =
    rgb(1, 0.03, 0.035).mix(rgb(1.3, 0.35, 0.2), wave * 0.5).mix(rgb(1, 1, 1), freckle * 0.7)
  angry = rgb(0.2, 0.012, 0.09).mix(rgb(1, 0.85, 0.75), freckle * 0.8)
  calm.mix(flushed, smoothstep(0, 0.5, @flush * 2 - spot.length())).mix(angry, @darkness)
}

// ## The arms

// `along` runs from 0 at the head to 1 at the tip, and `side` is -1 or 1.
pub data ArmCorner { arm: F32, along: F32, side: F32 }

pub fn arm_mesh() -> Mesh<ArmCorner> {
  var corners = List<ArmCorner>(), indices = List<u32>()
  for arm in 0..8 {
    for joint in 0..=arm_joints {
      first = u32(corners.size)
      if joint < arm_joints {
        indices.extend([first, first + 1, first + 2, first + 2, first + 1, first + 3])
      }

      along = F32(joint) / F32(arm_joints)
      corners.push(ArmCorner { arm: F32(arm), along, side: -1 })
      corners.push(ArmCorner { arm: F32(arm), along, side: 1 })
    }
  }

  Mesh { vertices: gpu.Buffer.of(corners), indices: gpu.Buffer.of(indices) }
}

// The way that an arm points at one place along it. Arms sprawl and curl at rest, stream behind a
// swimming octopus, and stand out like an umbrella's ribs in a pounce.
fn Figure.arm_angle(self, arm: F32, along: F32, time: F32) -> F32 {
  fan = (arm - 3.5) * tau / 8
  phase = arm * 2.4 + @seed * 30
  writhe = sin(along * 6 - time * 1.7 + phase)
  curl = along.powi(4) * sin(time * 0.45 + phase * 1.7).tanh() * 9
  sprawled = fan * 0.88 + writhe * along * 1.1 + curl

  opening = 0.5 - sin(@body.stroke - along * 2.2 + 0.6) * 0.5
  streaming = fan * (mix(0.3, 0.0, along.sqrt()) + opening * 0.24)
    + writhe * along * 0.4
    + curl * 0.3
    - @body.turning.clamp(-2, 2) * along * 0.55

  ribbed = fan + (writhe + curl * 1.1) * smoothstep(0.6, 1, along)
  pi + mix(mix(sprawled, streaming, @jet), ribbed, @spread)
}

// How far this arm is given over to the punch. The one that's nearest the fish throws it.
fn Figure.clench_of(self, arm: F32) -> F32 {
  if direction(pi + (arm - 3.5) * tau / 8).dot(@fist.normalize_or_zero()) > cos(tau / 16) {
    @clenched
  } else {
    0
  }
}

fn Figure.place_corner(self, corner: ArmCorner, view: Camera2d, water: Water) -> Vertex {
  clench = @clench_of(corner.arm)
  length = mix(1.2 + @jet * 0.15 + @spread * 0.2, @fist.length() * 1.3, clench)
  var spine = Vec2.zero(), heading = Vec2.zero()
  for piece in 0..20 {
    along = corner.along * F32(piece + 1) / 20
    coil = direction(max(along - 0.72, 0) * length * 13)
    loose = direction(@arm_angle(corner.arm, along, water.time))
    heading = loose.mix(@fist.normalize_or_zero().rotate(coil), clench).normalize_or_zero()
    spine += heading * (length * corner.along / 20)
  }

  // The ribbon is a pixel wider than the arm, which leaves room to smooth its edge.
  radius = mix(0.1 * (1 - corner.along).pow(1.15) + 0.011, 0.11 - corner.along * 0.05, clench)
  across = corner.side * (radius + water.pixel)
  spot = spine + heading.perpendicular() * across
  Vertex {
    clip_position: view.project(@body.at + spot.rotate(@body.facing)),
    uv: vec2(corner.along, across),
    position: Vec3.of(spot, radius),
  }
}

// Pale suckers show along both edges.
fn Figure.arm_color(self, pixel: Fragment, water: Water) -> Rgba {
  (along, across, radius) = (pixel.uv.x, pixel.uv.y.abs(), pixel.position.z)
  edge = saturate(across / radius) * smoothstep(0.08, 0.3, along)
  sucker = smoothstep(0.55, 0.85, edge) * smoothstep(0, 0.6, cos(along * 120)) * water.detail(0.04)
  color = (@skin(pixel.position.xy(), water) * (1 - edge * edge * 0.5)).mix(
    rgb(1, 0.8, 0.7),
    sucker * 0.7,
  )
  paint(transparent, color, water.cover(across - radius))
}

// ## The web, the head and the mantle

fn Figure.web_color(self, at: Vec2, water: Water) -> Rgba {
  spot = as_seen(at - @body.at, @body.facing)
  slack = cos(spot.y.atan2(spot.x + 0.00001) * 4).abs()
  radius = mix(0.4 - @jet * 0.24, 0.95, @spread) * (1 - slack.pow(0.7) * 0.24)
  rim = smoothstep(-0.09, 0, spot.length() - radius) * @spread
  membrane =
    rgb(0.2, 0.004, 0.07).mix(rgb(0.95, 0.06, 0.33), smoothstep(0.3, 1, spot.length() / radius))
  color =
    (@skin(spot, water) * 0.7).mix(membrane, @spread * 0.88).mix(rgb(1.2, 0.8, 0.9), rim * 0.7)
  paint(transparent, color, water.cover(spot.length() - radius) * (1 - slack * @spread * 0.15))
}

fn Figure.mantle_color(self, at: Vec2, water: Water) -> Rgba {
  spot = as_seen(at - @body.at, @body.facing)
  squeeze = sin(@body.stroke) * (0.015 + @jet * 0.025)
  radii = vec2(0.36 + @jet * 0.07 + squeeze - @spread * 0.03, 0.27 - @jet * 0.02 - squeeze)
  from_mantle = spot - vec2(radii.x + 0.13 - @spread * 0.08, @body.turning.clamp(-2, 2) * 0.04)
  from_eye = vec2(spot.x - 0.09, spot.y.abs() - 0.165)
  head = melt(ellipse(spot - vec2(0.06, 0), vec2(0.19, 0.17)), from_eye.length() - 0.085, 0.06)
  outside = melt(ellipse(from_mantle, radii), head, 0.1)

  // The head fades into the arms behind it, while the mantle stands clear above them.
  is_raised = smoothstep(-0.1, 0.1, spot.x)
  gleam = smoothstep(0.26, 0, (from_mantle + as_seen(shadow_slant, @body.facing) * 0.11).length())
  light = 1 - smoothstep(-0.13, 0.01, outside) * is_raised * 0.55 + gleam * 0.25
  color = @skin(spot, water) * light + gleam.powi(3) * 0.12
  shade = paint(transparent, rgb(0.05, 0, 0.02), smoothstep(0.09, 0, outside) * is_raised * 0.5)
  flesh = paint(shade, color, water.cover(outside) * smoothstep(-0.13, -0.03, spot.x))

  eye = from_eye - vec2(0, 0.012)
  iris = paint(flesh, rgb(1, 0.92, 0.62), water.cover(eye.length() - 0.058))
  paint(iris, rgb(0.01, 0.005, 0.02), water.cover(ellipse(eye, vec2(0.046, 0.02 + @flush * 0.014))))
}

pub fn draw(edit pass: RenderPass, figures: [Figure], arms: Mesh<ArmCorner>, water: Water) {
  (on_gpu, view) = (gpu.Buffer.of(figures), pass.camera)
  pass.draw_quads(
    on_gpu,
    :premultiplied,
    figure => Quad.square(figure.body.at, 1.1),
    (pixel, figure) => figure.web_color(pixel.position_2d(), water),
  )
  pass.draw_triangles(
    arms,
    on_gpu,
    PipelineOptions { blend: :premultiplied, depth: :ignore, cull: :neither, smooth_edges: false },
    (corner, figure) => figure.place_corner(corner, view, water),
    (pixel, figure) => figure.arm_color(pixel, water),
  )
  pass.draw_quads(
    on_gpu,
    :premultiplied,
    figure => Quad.square(figure.body.at + figure.body.facing * 0.4, 0.75),
    (pixel, figure) => figure.mantle_color(pixel.position_2d(), water),
  )
}
