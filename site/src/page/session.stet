// The page's state, and the loop that steps the world and draws it.
import browser
import gpu
import graphics
import shading { Vec2, vec2 }
import widgets/toasts
import extra/gestures { Motion }
import ../life/reef { Reef, full_radius }
import ../life/world { World }
import ../picture/scene { Scenery }
import ./camera { Camera }
import ./tools { Tool }

const step_seconds = 1.0 / 60.0

pub var lacks_gpu = false
pub var camera = Camera {}
pub var tool = Tool.shrimp
var screen: HTMLCanvasElement? = none
var scenery: Scenery? = none

// The world belongs to the task that plays it, so the viewer's taps wait here for the next frame.
var taps: List<(Tool, Vec2)> = []

pub fn pick(chosen: Tool) { @tool = chosen }

pub fn tap(x: F64, y: F64) { @taps.push((@tool, @camera.place_under(vec2(F32(x), F32(y))))) }

fn apply(edit world: World, used: Tool, at: Vec2) {
  if used.species is some(species) {
    if not world.release(species, at) { toasts.show("The reef has no room for more fish.") }
  } else {
    world.hide_shrimp(at)
  }
}

pub fn show_on(canvas: HTMLCanvasElement) { @screen = canvas }

pub fn move_camera(motion: Motion) { @camera.follow(motion) }

pub fn press_camera_key(event: KeyEvent) {
  motion = gestures.key(event, F64(@camera.window.x), F64(@camera.window.y)) else return
  move_camera(motion)
}

// A browser may take its GPU away, as after a long sleep, and then have none for a while. Only the
// scenery goes with it, since the animals live on the CPU.
task find_gpu {
  loop {
    @lacks_gpu = not await gpu.start()
    if not @lacks_gpu {
      @scenery = Scenery(Reef(full_radius))
      await gpu.lost()
      @scenery = none
    }

    await sleep(2s)
  }
}

task play {
  run while @screen is some(canvas)

  var world = World.opening()
  var last_frame = await Window.next_frame(), unspent = step_seconds / 4.0
  loop {
    now = await Window.next_frame()

    for waiting in replace(edit @taps, []) { apply(edit world, waiting.0, waiting.1) }

    // Steps are all the same length. A hidden tab gets no frames, so the gap is limited.
    unspent += min((now - last_frame) / 1000, 0.1)
    last_frame = now
    while unspent >= step_seconds {
      world.step(F32(step_seconds))
      unspent -= step_seconds
    }

    graphics.resize_to_display(canvas, most_pixels: 3_000_000)
    @camera.window = vec2(F32(max(canvas.client_width, 1)), F32(max(canvas.client_height, 1)))
    if @scenery is some(scenery) { scenery.draw(canvas, world, @camera.view()) }
  }
}
