// Draws one frame. The bed, the tracks and the animals are separate layers, so that the waves can
// bend the bed, and the animals can cast shadows on it.
import browser
import gpu
import graphics { Fragment, Frame, Mesh, RenderPass, Texture }
import shading {
  Camera2d, Rgb, Rgba, Vec2, black, direction, floor, rgb, smoothstep, transparent, vec2,
}
import ../life/reef { Reef }
import ../life/world { World }
import ../rules/ledger { OctopusId }
import ./coral { Colony }
import ./crevices
import ./cues { Cue }
import ./daylight { Daylight }
import ./fishes
import ./octopuses { ArmCorner }
import ./seabed
import ./shapes { is_in_view }
import ./shrimps
import ./tracks
import ./water { Water, shadow_slant }

// The things that never change, which stay on the GPU.
pub type Scenery { patches: List<Patch>, arms: Mesh<ArmCorner> }

// The corals are kept in square patches, so that those out of view cost nothing.
type Patch { center: Vec2, colonies: gpu.Buffer<Colony> }

const patch_size: F32 = 14

pub fn Scenery.new(reef: Reef) -> Scenery {
  var squares = Map<(Int, Int), List<Colony>>(), patches = List<Patch>()
  for colony in coral.plant(reef) {
    square = (colony.at / patch_size).map(floor)
    squares.get_or_insert((square.x.to_int_clamped(), square.y.to_int_clamped()), []).push(colony)
  }

  for square, colonies in squares {
    center = (vec2(F32(square.0), F32(square.1)) + 0.5) * patch_size
    patches.push(Patch { center, colonies: gpu.Buffer.of(colonies) })
  }

  Scenery { patches, arms: octopuses.arm_mesh() }
}

pub fn Scenery.draw(
  self,
  canvas: HTMLCanvasElement,
  world: World,
  view: Camera2d,
  watched: OctopusId,
  rings: List<Cue>,
) {
  var frame = Frame.new(canvas)
  water = Water {
    time: F32(world.habitat.time),
    pixel: view.size.y / F32(frame.height),
    remoteness: smoothstep(35, 130, view.size.length()),
    light: Daylight.at(world.habitat.time),
  }

  bed = layer(edit frame, view, (edit pass) => @draw_bed(edit pass, world, water))
  ribbons = layer(
    edit frame,
    view,
    (edit pass) => tracks.draw(edit pass, tracks.in_view(world, watched, view, water), water),
  )
  animals = layer(edit frame, view, (edit pass) => @draw_animals(edit pass, world, water))
  frame.render_to_screen(black, (edit pass) => {
    pass.camera = view
    pass.fill(pixel => {
      sparkle = water.caustics(pixel.position_2d())
      ground = lit_bed(pixel, bed, animals, sparkle, view, water)
      animal = pixel.sample(animals, pixel.uv)
      over(
        over(ground, pixel.sample(ribbons, pixel.uv)),
        animal * (water.light.on_animals() * (0.92 + sparkle * 0.3)).opaque(),
      )
    })

    cues.draw(edit pass, cues.in_view(world, view) + rings, water)
  })
}

fn layer(edit frame: Frame, view: Camera2d, draw: fn(edit RenderPass)) -> Texture {
  frame.render_to_texture(frame.width, frame.height, transparent, (edit pass) => {
    pass.camera = view
    draw(edit pass)
  })
}

fn over(under: Rgb, top: Rgba) -> Rgb { under * (1 - top.a) + top.rgb() }

fn Scenery.draw_bed(self, edit pass: RenderPass, world: World, water: Water) {
  (radius, view) = (world.habitat.reef.radius, pass.camera)
  pass.fill(pixel => seabed.color_at(radius, pixel.position_2d(), water))
  crevices.draw(edit pass, world.habitat.reef, water)
  for patch in @patches {
    if is_in_view(view, patch.center, patch_size / 2 + 1.5) {
      coral.draw(edit pass, patch.colonies, water)
    }
  }

  shrimps.draw(edit pass, shrimps.in_hiding(world.habitat, view, water), water)
}

fn Scenery.draw_animals(self, edit pass: RenderPass, world: World, water: Water) {
  view = pass.camera
  var hosts = List<octopuses.Figure>()
  var school = List<fishes.Figure>()
  var prey = List<shrimps.Figure>()
  for party in world.parties {
    if is_in_view(view, party.octopus.body.at, 3) {
      hosts.push(octopuses.Figure.of(party.octopus, party.temper))
    }

    for runaway in party.runaways { prey.push(shrimps.Figure.of(runaway)) }
    for fish in party.companions {
      if is_in_view(view, fish.body.at, 2) { school.push(fishes.Figure.of(fish)) }
    }
  }

  for stray in world.strays {
    if is_in_view(view, stray.fish.body.at, 2) { school.push(fishes.Figure.of(stray.fish)) }
  }

  prey.append(shrimps.vanishing(world.habitat))
  shrimps.draw(edit pass, prey, water)
  octopuses.draw(edit pass, hosts, @arms, water)
  fishes.draw(edit pass, school, water)
}

// The bed, as the waves bend it and light it, with the animals' shadows. From far away it's dimmed,
// so that the tracks stand out.
fn lit_bed(
  pixel: Fragment,
  bed: Texture,
  animals: Texture,
  sparkle: F32,
  view: Camera2d,
  water: Water,
) -> Rgb {
  bent = pixel.uv + water.refraction(pixel.position_2d()) / view.size
  var shadow: F32 = 0
  for tap in 0..5 {
    offset = shadow_slant * 0.17 + direction(F32(tap) * 1.257) * 0.04
    shadow += pixel.sample(animals, bent - offset / view.size).a / 5
  }

  sunlight = water.light.sun * ((0.5 + sparkle * 0.75) * (1 - shadow)) + water.light.sky
  lit = pixel.sample(bed, bent).rgb() * sunlight
  lit.mix(lit * rgb(0.42, 0.56, 0.68) + rgb(0, 0.008, 0.022), water.remoteness)
}
