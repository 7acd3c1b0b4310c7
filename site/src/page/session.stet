// The page's state, and the loop that draws each frame.
import browser
import gpu
import graphics
import shading { vec2 }
import extra/gestures { Motion }
import ../life/reef { Reef, full_radius }
import ../picture/scene { Scenery }
import ./camera { Camera }

pub var has_gpu: Bool? = none
pub var camera = Camera {}
var screen: HTMLCanvasElement? = none

pub fn show_on(canvas: HTMLCanvasElement) { @screen = canvas }

pub fn move_camera(motion: Motion) { @camera.follow(motion) }

// A browser may take its GPU away, as after a long sleep, and then have none for a while.
task find_gpu {
  loop {
    @has_gpu = await gpu.start()
    if @has_gpu == true {
      await gpu.lost()
      @has_gpu = none
    }

    await sleep(2s)
  }
}

task play {
  run while @has_gpu == true and @screen is some(canvas)

  scenery = Scenery(Reef(full_radius))
  loop {
    now = await Window.next_frame()
    graphics.resize_to_display(canvas, most_pixels: 3_000_000)
    @camera.window = vec2(F32(max(canvas.client_width, 1)), F32(max(canvas.client_height, 1)))
    scene.draw(canvas, @camera.view(), scenery, F32(now / 1000))
  }
}
