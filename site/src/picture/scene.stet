// Draws one frame, from the bed upward.
import browser
import graphics { Frame }
import shading { Camera2d, Vec2, black, transparent }
import ./seabed
import ./water { Water }

pub fn draw(canvas: HTMLCanvasElement, view: Camera2d, radius: Vec2, time: F32) {
  var frame = Frame.new(canvas)
  water = Water { time, pixel: view.size.y / F32(frame.height) }
  bed = frame.render_to_texture(frame.width, frame.height, transparent, (edit pass) => {
    pass.camera = view
    pass.fill(pixel => seabed.color_at(radius, pixel.position_2d(), water))
  })

  frame.render_to_screen(black, (edit pass) => {
    pass.camera = view
    pass.fill(pixel => {
      at = pixel.position_2d()
      pixel.sample(bed, pixel.uv + water.refraction(at) / view.size).rgb()
        * (0.86 + water.caustics(at) * 0.6)
    })
  })
}
