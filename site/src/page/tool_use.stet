// What each tool does to the reef, and the messages and rings that tell the viewer so.
import shading { Vec2, smoothstep }
import widgets/toasts
import ../life/world { World, most_fish }
import ../picture/cues { Cue }
import ./camera { Camera }
import ./tools { Tool }
import ./watching

const no_room: Text = "The reef has no room for more fish. Any in the bucket count toward its {most_fish.with_commas()}."

pub fn apply(tool: Tool, at: Vec2, edit world: World) {
  match tool.effect {
    :pick_party => watching.watch(world, world.party_picked_at(at))
    :hide_shrimp => world.hide_shrimp(at)
    :release(species) => if not world.release(species, at) { toasts.show(no_room) }
    :net_fish => {
      @last_ring = Ring { tool, at }
      count = world.net(:around(at))
      toasts.show("The net caught {how_many(count)} fish.", duration: 3s)
    }
    :scoop_shrimp => {
      @last_ring = Ring { tool, at }
      count = world.scoop(at)
      toasts.show("Scooped up {how_many(count)} shrimp.", duration: 3s)
    }
  }
}

fn how_many(count: Int) -> Text {
  if count == 0 { "no" } else { count.with_commas() }
}

// ## The rings of the net and the scoop

// They go by the page's clock, since the reef's may be paused.
const ring_seconds: F32 = 1.5

data Ring { tool: Tool, at: Vec2, age: F32 = 0 }

var last_ring: Ring? = none

// The pixel that a mouse is over, while it's on the reef.
var aim: Vec2? = none

pub fn aim_at(pixel: Vec2?) { @aim = pixel }

pub fn fade_ring(seconds: F32) {
  last = @last_ring else return
  @last_ring = if last.age < ring_seconds { Ring { ..last, age: last.age + seconds } } else { none }
}

// One ring shows where the net or the scoop last fell, and a fainter one where it would fall next.
pub fn rings(camera: Camera, in_hand: Tool) -> List<Cue> {
  var shown = List<Cue>()
  if @aim is some(pixel) and ring_for(in_hand, camera.place_under(pixel), 0.5) is some(ring) {
    shown.push(ring)
  }

  if @last_ring is some(last) {
    strength = smoothstep(ring_seconds, ring_seconds / 2, last.age)
    if ring_for(last.tool, last.at, strength) is some(ring) { shown.push(ring) }
  }

  shown
}

fn ring_for(tool: Tool, at: Vec2, strength: F32) -> Cue? {
  match tool.effect {
    :net_fish => cues.net_ring(at, strength)
    :scoop_shrimp => cues.scoop_ring(at, strength)
    :pick_party | :hide_shrimp | :release(_) => none
  }
}
