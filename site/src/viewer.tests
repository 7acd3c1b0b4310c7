// A viewer for the page's tests. It steps a twin of the page's world, and so knows where in the
// picture each thing should be.
import shading { Vec2, vec2 }
import test_tabs { BrowserTab, TestColor, css, open_blank_tab, wait }
import ./life/reef { Reef, full_radius }
import ./life/world { World }
import ./page/camera { Camera }

pub data Viewer { tab: BrowserTab, world: World, camera: Camera }

pub fn Viewer.new() -> Viewer {
  tab = open_blank_tab()
  tab.add_gpu()
  tab.set_gpu_drawing(false)
  tab.resize(800, 600)
  tab.visit("/")
  Viewer {
    tab,
    world: World.stocked(Reef(full_radius), 1),
    camera: Camera { window: vec2(800, 600) },
  }
}

// Lets time pass until `find` finds something in the world, and returns that.
pub fn Viewer.wait_for<T: Owned>(edit self, find: fn(World, Camera) -> T?) -> T {
  for steps in 1..3600 {
    @world.step(1.0 / 60.0)
    found = find(@world, @camera) else continue
    wait(Duration.from_ms(steps * 1000 / 60))
    return found
  }

  panic("it didn't happen in a minute")
}

// The GPU is drawn in software, which is slow, so it draws only when the viewer looks.
pub fn Viewer.colors_at(self, places: [Vec2]) -> List<TestColor> {
  @tab.set_gpu_drawing(true)
  wait(20ms)
  colors = places.map(place => {
    pixel = @camera.pixel_of(place)
    @tab.color_at(css("canvas"), F64(pixel.x), F64(pixel.y))
  })

  @tab.set_gpu_drawing(false)
  colors
}
