// Draws one frame. The bed and the animals are separate layers, so that the waves can bend the one
// and the other can cast shadows on it.
import browser
import gpu
import graphics { Fragment, Frame, Mesh, RenderPass, Texture }
import shading { Camera2d, Rgb, Vec2, black, direction, floor, rgb, transparent, vec2 }
import ../life/reef { Reef }
import ../life/world { World }
import ./coral { Colony }
import ./crevices
import ./cues
import ./fishes
import ./octopuses { ArmCorner }
import ./seabed
import ./shapes { is_in_view }
import ./shrimps
import ./water { Water, shadow_slant }

// The things that never change, which stay on the GPU.
pub type Scenery { patches: List<Patch>, arms: Mesh<ArmCorner> }

// The corals are kept in square patches, so that those out of view cost nothing.
type Patch { center: Vec2, colonies: gpu.Buffer<Colony> }

const patch_size: F32 = 14

pub fn Scenery.new(reef: Reef) -> Scenery {
  var squares = Map<(Int, Int), List<Colony>>(), patches = List<Patch>()
  for colony in coral.plant(reef) {
    square = (colony.at / patch_size).map(floor)
    squares.get_or_insert((square.x.to_int_clamped(), square.y.to_int_clamped()), []).push(colony)
  }

  for square, colonies in squares {
    center = (vec2(F32(square.0), F32(square.1)) + 0.5) * patch_size
    patches.push(Patch { center, colonies: gpu.Buffer.of(colonies) })
  }

  Scenery { patches, arms: octopuses.arm_mesh() }
}

pub fn Scenery.draw(self, canvas: HTMLCanvasElement, world: World, view: Camera2d) {
  var frame = Frame.new(canvas)
  water = Water { time: F32(world.habitat.time), pixel: view.size.y / F32(frame.height) }
  bed = frame.render_to_texture(frame.width, frame.height, transparent, (edit pass) => {
    pass.camera = view
    @draw_bed(edit pass, world, water)
  })

  animals = frame.render_to_texture(frame.width, frame.height, transparent, (edit pass) => {
    pass.camera = view
    @draw_animals(edit pass, world, water)
  })

  frame.render_to_screen(black, (edit pass) => {
    pass.camera = view
    pass.fill(pixel => combine(pixel, bed, animals, view, water))
    cues.draw(edit pass, cues.in_view(world, view), water)
  })
}

fn Scenery.draw_bed(self, edit pass: RenderPass, world: World, water: Water) {
  (radius, view) = (world.habitat.reef.radius, pass.camera)
  pass.fill(pixel => seabed.color_at(radius, pixel.position_2d(), water))
  crevices.draw(edit pass, world.habitat.reef, water)
  for patch in @patches {
    if is_in_view(view, patch.center, patch_size / 2 + 1.5) {
      coral.draw(edit pass, patch.colonies, water)
    }
  }

  shrimps.draw(edit pass, shrimps.in_hiding(world.habitat, view), water)
}

fn Scenery.draw_animals(self, edit pass: RenderPass, world: World, water: Water) {
  view = pass.camera
  var hosts = List<octopuses.Figure>()
  var school = List<fishes.Figure>()
  var prey = List<shrimps.Figure>()
  for party in world.parties {
    if is_in_view(view, party.octopus.body.at, 3) {
      hosts.push(octopuses.Figure.of(party.octopus, party.temper))
    }

    for runaway in party.runaways { prey.push(shrimps.Figure.of(runaway)) }
    for fish in party.companions {
      if is_in_view(view, fish.body.at, 2) { school.push(fishes.Figure.of(fish)) }
    }
  }

  for stray in world.strays {
    if is_in_view(view, stray.fish.body.at, 2) { school.push(fishes.Figure.of(stray.fish)) }
  }

  prey.append(shrimps.being_swallowed(world.habitat))
  shrimps.draw(edit pass, prey, water)
  octopuses.draw(edit pass, hosts, @arms, water)
  fishes.draw(edit pass, school, water)
}

fn combine(pixel: Fragment, bed: Texture, animals: Texture, view: Camera2d, water: Water) -> Rgb {
  at = pixel.position_2d()
  bent = pixel.uv + water.refraction(at) / view.size
  var shadow: F32 = 0
  for tap in 0..5 {
    offset = shadow_slant * 0.17 + direction(F32(tap) * 1.257) * 0.04
    shadow += pixel.sample(animals, bent - offset / view.size).a / 5
  }

  sparkle = water.caustics(at)
  sunlight = rgb(0.9, 0.95, 0.8) * ((0.5 + sparkle * 0.75) * (1 - shadow)) + rgb(0.3, 0.38, 0.5)
  animal = pixel.sample(animals, pixel.uv)
  pixel.sample(bed, bent).rgb() * sunlight * (1 - animal.a) + animal.rgb() * (0.92 + sparkle * 0.3)
}
