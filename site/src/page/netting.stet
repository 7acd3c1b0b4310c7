// The net and the scoop in the viewer's hand. Their rings go by the page's clock, since the reef's
// may be paused.
import shading { Vec2, smoothstep }
import widgets/toasts
import ../life/world { World }
import ../picture/cues { Cue }
import ./camera { Camera }
import ./tools { Tool }

const ring_seconds: F32 = 1.5

data Cast { tool: Tool, at: Vec2, age: F32 = 0 }

var last_cast: Cast? = none

// The pixel that a mouse is over, while it's on the reef.
var aim: Vec2? = none

pub fn aim_at(pixel: Vec2?) { @aim = pixel }

pub fn cast(edit world: World, at: Vec2) {
  @last_cast = Cast { tool: :net, at }
  count = world.net(:around(at))
  toasts.show("The net caught {how_many(count)} fish.", duration: 3s)
}

pub fn scoop(edit world: World, at: Vec2) {
  @last_cast = Cast { tool: :scoop, at }
  count = world.scoop(at)
  toasts.show("Scooped up {how_many(count)} shrimp.", duration: 3s)
}

fn how_many(count: Int) -> Text {
  if count == 0 { "no" } else { count.with_commas() }
}

pub fn fade(seconds: F32) {
  last = @last_cast else return
  @last_cast = if last.age < ring_seconds { Cast { ..last, age: last.age + seconds } } else { none }
}

// One ring shows where the net or the scoop last fell, and a fainter one where it would fall next.
pub fn rings(camera: Camera, in_hand: Tool) -> List<Cue> {
  var shown = List<Cue>()
  if @aim is some(pixel) and ring_for(in_hand, camera.place_under(pixel), 0.5) is some(ring) {
    shown.push(ring)
  }

  if @last_cast is some(last) {
    strength = smoothstep(ring_seconds, ring_seconds / 2, last.age)
    if ring_for(last.tool, last.at, strength) is some(ring) { shown.push(ring) }
  }

  shown
}

fn ring_for(tool: Tool, at: Vec2, strength: F32) -> Cue? {
  match tool {
    :net => cues.net_ring(at, strength)
    :scoop => cues.scoop_ring(at, strength)
    else => none
  }
}
