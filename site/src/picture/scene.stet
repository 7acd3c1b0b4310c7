// Draws one frame, from the bed upward.
import browser
import gpu
import graphics { Frame, RenderPass }
import shading { Camera2d, Vec2, black, transparent }
import ../life/reef { Reef }
import ./coral { Colony }
import ./crevices { Mouth }
import ./seabed
import ./water { Water }

// The things that never move, which stay on the GPU.
pub type Scenery { radius: Vec2, colonies: gpu.Buffer<Colony>, mouths: gpu.Buffer<Mouth> }

pub fn Scenery.new(reef: Reef) -> Scenery {
  Scenery {
    radius: reef.radius,
    colonies: gpu.Buffer.of(coral.plant(reef)),
    mouths: gpu.Buffer.of(crevices.mouths(reef)),
  }
}

fn Scenery.draw(self, edit pass: RenderPass, water: Water) {
  pass.fill(pixel => seabed.color_at(@radius, pixel.position_2d(), water))
  pass.draw_quads(
    @mouths,
    :alpha,
    mouth => mouth.quad(),
    (pixel, mouth) => mouth.color_at(pixel, water),
  )
  pass.draw_quads(
    @colonies,
    :premultiplied,
    colony => colony.quad(),
    (pixel, colony) => colony.color_at(pixel, water),
  )
}

pub fn draw(canvas: HTMLCanvasElement, view: Camera2d, scenery: Scenery, time: F32) {
  var frame = Frame.new(canvas)
  water = Water { time, pixel: view.size.y / F32(frame.height) }
  bed = frame.render_to_texture(frame.width, frame.height, transparent, (edit pass) => {
    pass.camera = view
    scenery.draw(edit pass, water)
  })

  frame.render_to_screen(black, (edit pass) => {
    pass.camera = view
    pass.fill(pixel => {
      at = pixel.position_2d()
      pixel.sample(bed, pixel.uv + water.refraction(at) / view.size).rgb()
        * (0.86 + water.caustics(at) * 0.6)
    })
  })
}
