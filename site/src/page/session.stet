// The loop that carries out the viewer's orders, steps the world and draws it.
import browser
import gpu
import graphics
import shading { Vec2, vec2 }
import ../life/reef { Reef, full_radius }
import ../life/species { Species }
import ../life/world { World, longest_step }
import ../picture/scene { Scenery }
import ./census { Census }
import ./lens
import ./reading
import ./tool_use
import ./tools { Tool }
import ./watching

const step_seconds = 1.0 / 60.0

// Numbers that changed on every frame couldn't be read.
const milliseconds_between_reports = 200.0

pub type Order =
  | use(tool: Tool, at: Vec2)
  | take_out(Species)
  | put_back(Species)
  | toggle_logbook
  | pick_mark(span: Size)
  | next_party
  | start_again(has_fish: Bool)

// A faster world takes longer steps, and not more of them, so it costs no more.
pub table Pace | speed: F64 {
  paused       | 0
  normal       | 1
  fast         | 3
}

expect Pace.all.all(one => F32(step_seconds * one.speed) <= longest_step)

pub var lacks_gpu = false
pub var tool = Tool.watch
pub var pace = Pace.normal
pub var census: Census? = none
var screen: HTMLCanvasElement? = none
var scenery: Scenery? = none

// The world belongs to the task that plays it, so orders wait here for the next frame.
var orders: List<Order> = []

pub fn show_on(canvas: HTMLCanvasElement) { @screen = canvas }

pub fn pick(chosen: Tool) { @tool = chosen }

// Asking for the pace that it already has goes back to the normal one.
pub fn toggle_pace(chosen: Pace) {
  @pace = if @pace == chosen { :normal } else { chosen }
}

pub fn order(given: Order) { @orders.push(given) }

pub fn tap(x: F64, y: F64) {
  order(:use(@tool, lens.camera.place_under(vec2(F32(x), F32(y)))))
}

pub fn tap_middle() { order(:use(@tool, lens.camera.center)) }

fn carry_out(given: Order, edit world: World) {
  match given {
    :start_again(has_fish) => {
      (reef, seed) = (Reef(full_radius), u32(Random.below(1_000_000)))
      world = if has_fish { World.stocked(reef, seed) } else { World(reef, seed) }
      watching.begin(world)
      reading.pick(world, none)
    }
    :take_out(species) => _ = world.net(:all_of(species))
    :put_back(species) => world.put_back(species)
    :toggle_logbook => reading.toggle(world)
    :pick_mark(span) => reading.pick(world, span)
    :next_party => watching.watch(world, world.lively_party_after(watching.watched))
    :use(used, at) => tool_use.apply(used, at, edit world)
  }
}

// A browser may take its GPU away, as after a long sleep, and then have none for a while. Only the
// scenery goes with it, since the animals live on the CPU.
task find_gpu {
  loop {
    @lacks_gpu = not await gpu.start()
    if not @lacks_gpu {
      @scenery = Scenery(Reef(full_radius))
      await gpu.lost()
      @scenery = none
    }

    await sleep(2s)
  }
}

task play {
  run while @screen is some(canvas)

  var world = World.opening()
  lens.fit(canvas)
  watching.begin(world)
  @census = Census.of(world)

  var last_frame = await Window.next_frame(), last_report = 0.0, unspent = step_seconds / 4.0
  loop {
    now = await Window.next_frame()
    has_orders = not @orders.is_empty()
    for given in replace(edit @orders, []) { carry_out(given, edit world) }

    // Steps are all the same length. A hidden tab gets no frames, so the gap is limited.
    unspent += min((now - last_frame) / 1000, 0.1)
    last_frame = now
    while unspent >= step_seconds {
      step(edit world)
      unspent -= step_seconds
    }

    if has_orders or now - last_report > milliseconds_between_reports {
      watching.refresh_report(world)
      reading.refresh(world)
      @census = Census.of(world)
      last_report = now
    }

    draw(canvas, world)
  }
}

fn step(edit world: World) {
  before = copy world.parties[watching.watched].octopus.body.at
  if @pace is not :paused {
    world.step(F32(step_seconds * @pace.speed))
    watching.write_diary(world)
  }

  lens.step(before, world.parties[watching.watched].octopus.body.at, F32(step_seconds))
  tool_use.fade_ring(F32(step_seconds))
}

fn draw(canvas: HTMLCanvasElement, world: World) {
  graphics.resize_to_display(canvas, most_pixels: 3_000_000)
  lens.fit(canvas)
  watching.place_tags(world, lens.camera)
  if @scenery is some(scenery) {
    rings = tool_use.rings(lens.camera, @tool)
    scenery.draw(canvas, world, lens.camera.view(), watching.watched, rings)
  }
}
