// Draws one frame. The bed and the animals are separate layers, so that the waves can bend the one
// and the other can cast shadows on it.
import browser
import gpu
import graphics { Fragment, Frame, Mesh, RenderPass, Texture }
import shading { Camera2d, Rgb, Vec2, black, direction, rgb, transparent }
import ../life/reef { Reef }
import ../life/world { World }
import ./coral { Colony }
import ./crevices { Mouth }
import ./octopuses { ArmCorner }
import ./seabed
import ./shapes { is_in_view }
import ./shrimps
import ./water { Water, shadow_slant }

// The things that never change, which stay on the GPU.
pub type Scenery { colonies: gpu.Buffer<Colony>, mouths: gpu.Buffer<Mouth>, arms: Mesh<ArmCorner> }

pub fn Scenery.new(reef: Reef) -> Scenery {
  Scenery {
    colonies: gpu.Buffer.of(coral.plant(reef)),
    mouths: gpu.Buffer.of(crevices.mouths(reef)),
    arms: octopuses.arm_mesh(),
  }
}

pub fn Scenery.draw(self, canvas: HTMLCanvasElement, world: World, view: Camera2d) {
  var frame = Frame.new(canvas)
  water = Water { time: F32(world.habitat.time), pixel: view.size.y / F32(frame.height) }
  bed = frame.render_to_texture(frame.width, frame.height, transparent, (edit pass) => {
    pass.camera = view
    @draw_bed(edit pass, world, water)
  })

  animals = frame.render_to_texture(frame.width, frame.height, transparent, (edit pass) => {
    pass.camera = view
    @draw_animals(edit pass, world, water)
  })

  frame.render_to_screen(black, (edit pass) => {
    pass.camera = view
    pass.fill(pixel => combine(pixel, bed, animals, view, water))
  })
}

fn Scenery.draw_bed(self, edit pass: RenderPass, world: World, water: Water) {
  radius = world.habitat.reef.radius
  pass.fill(pixel => seabed.color_at(radius, pixel.position_2d(), water))
  pass.draw_quads(
    @mouths,
    :alpha,
    mouth => mouth.quad(),
    (pixel, mouth) => mouth.color_at(pixel, water),
  )
  pass.draw_quads(
    @colonies,
    :premultiplied,
    colony => colony.quad(),
    (pixel, colony) => colony.color_at(pixel, water),
  )
  hiding = shrimps.in_hiding(world.habitat, pass.camera)
  shrimps.draw(edit pass, hiding, water)
}

fn Scenery.draw_animals(self, edit pass: RenderPass, world: World, water: Water) {
  view = pass.camera
  var hunters = List<octopuses.Figure>(), prey = List<shrimps.Figure>()
  for party in world.parties {
    if is_in_view(view, party.octopus.body.at, 3) {
      hunters.push(octopuses.Figure.of(party.octopus))
    }

    for runaway in party.runaways { prey.push(shrimps.Figure.of(runaway)) }
  }

  shrimps.draw(edit pass, prey, water)
  octopuses.draw(edit pass, hunters, @arms, water)
}

fn combine(pixel: Fragment, bed: Texture, animals: Texture, view: Camera2d, water: Water) -> Rgb {
  at = pixel.position_2d()
  bent = pixel.uv + water.refraction(at) / view.size
  var shadow: F32 = 0
  for tap in 0..5 {
    offset = shadow_slant * 0.17 + direction(F32(tap) * 1.257) * 0.04
    shadow += pixel.sample(animals, bent - offset / view.size).a / 5
  }

  sparkle = water.caustics(at)
  sunlight = rgb(0.9, 0.95, 0.8) * ((0.5 + sparkle * 0.75) * (1 - shadow)) + rgb(0.3, 0.38, 0.5)
  animal = pixel.sample(animals, pixel.uv)
  pixel.sample(bed, bent).rgb() * sunlight * (1 - animal.a) + animal.rgb() * (0.92 + sparkle * 0.3)
}
