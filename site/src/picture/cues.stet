// The marks that tell the story: signals, pounces, meals and punches, and the viewer's rings.
import gpu
import graphics { RenderPass }
import math { tau }
import shading {
  Camera2d, Quad, Rgb, Rgba, Vec2, direction, exp, fract, noise, rgb, smoothstep, transparent, vec2,
}
import ../life/habitat { Event, scoop_reach }
import ../life/net { net_reach }
import ../life/party { Party }
import ../life/stray { Stray, dazed_seconds }
import ../life/world { World }
import ./fishes { livery }
import ./shapes { is_in_view, paint }
import ./water { Water }

type Kind = signal | tether | splash | sparkle | shield | blow | stars | ring

// `span` reaches from the cue's middle to its edge. `phase` mostly runs from 0 to 1 as it plays.
pub data Cue { kind: Kind, at: Vec2, span: Vec2, color: Rgb, phase: F32, strength: F32 = 1 }

// ## Gathering

pub fn in_view(world: World, view: Camera2d) -> List<Cue> {
  var cues = List<Cue>()
  for party in world.parties { add_signals(edit cues, party, world) }
  for stray in world.strays {
    if stray.dazed > 0 { cues.push(stars_round(stray)) }
  }

  for event in world.habitat.news {
    cue = cue_for(event, F32(world.habitat.time - event.time)) else continue
    if 0 <= cue.phase < 1 { cues.push(cue) }
  }

  cues.retain(cue => is_in_view(view, cue.at, cue.span.length()))
  cues
}

// Every signal ripples, and a dotted line joins the octopus to the one that it has chosen.
fn add_signals(edit cues: List<Cue>, party: Party, world: World) {
  for fish in party.companions {
    crevice = fish.signal() else continue
    (at, color) = (world.habitat.reef.crevices[crevice], livery(fish.species))
    is_chosen = party.octopus.leader?.fish == fish.id
    strength = smoothstep(0, 0.3, fish.clock)
      * (if is_chosen { smoothstep(1, 2, party.octopus.body.distance_to(at)) } else { 0.55 })
    cues.push(Cue { kind: :signal, at, span: vec2(1.15, 0), color, phase: fish.clock, strength })
    if is_chosen {
      span = (party.octopus.body.at - at) / 2
      cues.push(Cue { kind: :tether, at: at + span, span, color, phase: fish.clock })
    }
  }
}

fn stars_round(stray: Stray) -> Cue {
  Cue {
    kind: :stars,
    at: stray.fish.mouth(),
    span: vec2(0.55, 0),
    color: rgb(1, 0.9, 0.3),
    phase: 1 - stray.dazed / dazed_seconds,
  }
}

// Each ring lies just inside its tool's reach.
pub fn net_ring(at: Vec2, strength: F32) -> Cue {
  Cue { kind: :ring, at, span: vec2(net_reach, 0), color: rgb(0.45, 1, 0.3), phase: 0, strength }
}

pub fn scoop_ring(at: Vec2, strength: F32) -> Cue {
  Cue { kind: :ring, at, span: vec2(scoop_reach, 0), color: rgb(1, 0.3, 0.03), phase: 0, strength }
}

fn cue_for(event: Event, age: F32) -> Cue? {
  match event.what {
    :pounced(_, _, _, _) => Cue {
      kind: :splash,
      at: event.to,
      span: vec2(2.6, 0),
      color: rgb(1, 0.55, 0.55),
      phase: age / 1.2,
    }
    :eaten(_, _, _) => Cue {
      kind: :sparkle,
      at: event.from,
      span: vec2(0.55, 0),
      color: rgb(1, 0.75, 0.7),
      phase: age / 0.6,
    }
    :blocked(_, _) => {
      span = (event.from - event.to).normalize_or_zero() * 0.9
      Cue { kind: :shield, at: event.to, span, color: rgb(0.3, 0.75, 1), phase: age / 0.7 }
    }
    :punched(_, _) => Cue {
      kind: :blow,
      at: event.to,
      span: direction(event.to.x) * 1.1,
      color: rgb(1, 0.8, 0.1),
      phase: age / 0.65,
    }
    :stocked(_) => Cue {
      kind: :sparkle,
      at: event.to,
      span: vec2(0.9, 0),
      color: rgb(1, 0.6, 0.6),
      phase: (age - 0.5) / 0.7,
    }
    :escaped(_) => none
  }
}

// ## Drawing

pub fn draw(edit pass: RenderPass, cues: [Cue], water: Water) {
  pass.draw_quads(
    gpu.Buffer.of(cues),
    :premultiplied,
    cue => cue.quad(),
    (pixel, cue) => cue.color_at((pixel.uv - 0.5) * 2, water),
  )
}

fn Cue.quad(self) -> Quad {
  side = @span.perpendicular()
  Quad {
    center: @at,
    across: @span,
    down: if @kind is :tether { side.normalize_or_zero() * 0.1 } else { side },
  }
}

// `spot` runs from -1 to 1 each way across the quad.
fn Cue.color_at(self, spot: Vec2, water: Water) -> Rgba {
  (size, fading) = (@span.length(), 1 - @phase)
  burst = 1 - fading.powi(3)
  match @kind {
    :signal => @tinted(ripples(spot.length(), @phase, water) * @strength)
    :tether => @tinted(dots((spot.x + 1) * size, spot.y * 0.1, size * 2, @phase, water))
    :splash => {
      from_front = (spot.length() - 0.35 - burst * 0.5 + (noise(spot * 7 + @at) - 0.5) * 0.12) * 12
      @tinted(exp(-from_front * from_front) * fading * fading * 0.4)
    }
    :sparkle => @tinted(
      water.cover((ring_of(spot, 7, 0.15 + burst * 0.7, @at.x).length() - fading * 0.12) * size)
    )
    :shield => @tinted(
      water.cover(((spot.length() - 0.3 - burst * 0.55).abs() - 0.05) * size)
        * smoothstep(0.4, 0.9, spot.normalize_or_zero().x) * fading
    )
    :blow => {
      outside = star(spot, 9) - burst.sqrt() * 0.95
      core = rgb(1, 1, 0.95).mix(@color, smoothstep(-0.35, -0.15, outside))
      paint(transparent, core, water.cover(max(outside, -outside - fading * fading * 1.2) * size))
    }
    :stars => @tinted(
      water.cover((star(ring_of(spot, 4, 0.7, @phase * 11), 5) - 0.26) * size)
        * smoothstep(0, 0.2, fading)
    )
    :ring => @tinted(hoop(spot * size, size, water) * @strength)
  }
}

fn Cue.tinted(self, alpha: F32) -> Rgba { paint(transparent, @color, alpha) }

fn ripples(distance: F32, time: F32, water: Water) -> F32 {
  from_crest = (fract(distance * 3 - time * 1.6) - 0.5).abs() / 3
  water.cover(from_crest - 0.026) * smoothstep(1, 0.55, distance) * smoothstep(0.28, 0.4, distance)
}

// A rim that still shows from far away, round a faint mesh.
fn hoop(offset: Vec2, radius: F32, water: Water) -> F32 {
  (outside, rim) = (offset.length() - radius, max(0.1, water.pixel * 2))
  from_knot = (offset.rotate(vec2(1.8, 1.8)).map(fract) - 0.5).abs() / 2.5
  mesh = water.cover(min(from_knot.x, from_knot.y) - 0.008) * water.detail(0.1) * 0.3
  water.cover(outside) * max(water.cover(-outside - rim), mesh)
}

// The dots march toward the crevice. They stop short of it, and of the octopus.
fn dots(along: F32, across: F32, length: F32, time: F32, water: Water) -> F32 {
  from_dot = vec2((fract(along * 3.6 + time * 3) - 0.5) / 3.6, across).length()
  water.cover(from_dot - 0.045) * smoothstep(1, 1.3, along) * smoothstep(0.8, 1.2, length - along)
}

// The offset from the nearest of `count` points on a circle.
fn ring_of(spot: Vec2, count: F32, radius: F32, turn: F32) -> Vec2 {
  nearest = ((spot.y.atan2(spot.x + 0.00001) - turn) / tau * count).round()
  spot - direction(nearest * tau / count + turn) * radius
}

// A distance from the middle, in which a circle is a star with this many points.
fn star(spot: Vec2, points: F32) -> F32 {
  notch = 1 - (fract(spot.y.atan2(spot.x + 0.00001) / tau * points) - 0.5).abs() * 2
  spot.length() * (1 + notch)
}
