// A viewer for the page's tests. It steps a twin of the page's world, and so knows where in the
// picture each thing should be.
import shading { Vec2, round, vec2 }
import test_tabs { BrowserTab, TestColor, css, wait }
import ./browsing { open_reef, paused_reef, press_at }
import ./life/world { World }
import ./page/camera { Camera }
import ./page/names
import ./rules/ledger { OctopusId }

pub data Viewer {
  tab: BrowserTab,
  world: World,
  camera: Camera,
  opened: Moment,
  is_paused: Bool,
  steps_taken: Int = 0,
}

// It begins with a short drag, so that the camera stays where it's put. Only in a pause is the twin
// sure to be at the very same step as the page.
pub fn Viewer.new(is_paused: Bool = false) -> Viewer {
  tab = if is_paused { paused_reef(800, 600) } else { open_reef(800, 600) }
  world = World.opening()
  center = world.parties[world.liveliest_party()].octopus.body.at
  var viewer = Viewer {
    tab,
    world,
    camera: Camera { center, window: vec2(800, 600) },
    opened: Clock.now(),
    is_paused,
  }

  viewer.camera.scale = viewer.camera.party_scale()
  viewer.pan_to(center + vec2(1, 0))
  viewer
}

pub fn Viewer.pass_seconds(edit self, seconds: F64) { @pass_until(@world.habitat.time + seconds) }

pub fn Viewer.pass_until(edit self, time: F64) {
  _ = @wait_for(world => if world.habitat.time >= time { some(true) } else { none })
}

// Lets time pass until `find` finds something in the world, and returns that.
pub fn Viewer.wait_for<T: Owned>(edit self, find: fn(World) -> T?) -> T {
  for steps in 1..3600 {
    @world.step(1.0 / 60.0)
    found = find(@world) else continue
    @steps_taken += steps
    @wait_until(@opened + Duration.from_ms(@steps_taken * 1000 / 60 + 25))
    return found
  }

  panic("it didn't happen in a minute")
}

// What `wait_for` would find. No time passes, so the viewer can get ready for it.
pub fn Viewer.foresee<T: Owned>(self, find: fn(World) -> T?) -> T {
  var future = copy @world
  for _ in 1..3600 {
    future.step(1.0 / 60.0)
    if find(future) is some(found) { return found }
  }

  panic("it won't happen in a minute")
}

// Frames are slow in a test, so most of a long wait has few of them.
fn Viewer.wait_until(self, end: Moment) {
  if end - Clock.now() > 300ms {
    @tab.set_frame_rate(12)
    wait(end - Clock.now() - 200ms)
    @tab.set_frame_rate(60)
  }

  wait(end - Clock.now())
}

// Drags the reef until this place is in the middle of the window.
pub fn Viewer.pan_to(edit self, place: Vec2) {
  start = @camera.window / 2
  while (@camera.pixel_of(place) - start).length() > 20 {
    move = (start - @camera.pixel_of(place)).min(start * 0.9).max(start * -0.9).map(round)
    end = start + move
    @tab.point_at(css("canvas"), F64(start.x), F64(start.y))
    @tab.pointer_down()
    @tab.point_at(css("canvas"), F64(end.x), F64(end.y))
    @tab.pointer_up()
    @camera.center -= move / @camera.scale
  }
}

// Taps the middle of the window, and returns the place that's there.
pub fn Viewer.tap(self) -> Vec2 {
  press_at(@tab, css("canvas"), F64(@camera.window.x / 2), F64(@camera.window.y / 2))
  @camera.center
}

// Taps this octopus. The camera follows it for one step, and then a short drag stops that.
pub fn Viewer.watch(edit self, id: OctopusId) {
  before = copy @world.parties[id].octopus.body.at
  @pan_to(before)
  _ = @tap()
  _ = @wait_for(_ => true)
  @camera.follow_octopus(before, @world.parties[id].octopus.body.at, 1.0 / 60.0)
  @pan_to(@camera.center + vec2(1, 0))
  expect @tab.texts(css(".party h2")) == [names.of_octopus(id)]
}

// Drags the first of these places to the middle, and returns the colors at them all.
pub fn Viewer.look_at(edit self, places: [Vec2]) -> List<TestColor> {
  @pan_to(places[0])
  @colors_at(places)
}

// Has the reef drawn, and leaves the camera and the mouse where they are.
pub fn Viewer.colors_at(edit self, places: [Vec2]) -> List<TestColor> {
  @tab.set_gpu_drawing(true)
  if @is_paused { wait(170ms) } else { _ = @wait_for(_ => true) }
  colors = places.map(place => {
    pixel = @camera.pixel_of(place)
    @tab.color_at(css("canvas"), F64(pixel.x), F64(pixel.y))
  })

  @tab.set_gpu_drawing(false)
  colors
}
