// The net in the viewer's hand. Its ring goes by the page's clock, since the reef's may be paused.
import shading { Vec2, smoothstep }
import widgets/toasts
import ../life/world { World }
import ../picture/cues { Cue }
import ./camera { Camera }

const ring_seconds: F32 = 1.5

data Cast { at: Vec2, age: F32 = 0 }

var last_cast: Cast? = none

// The pixel that a mouse is over, while it's on the reef.
var aim: Vec2? = none

pub fn aim_at(pixel: Vec2?) { @aim = pixel }

pub fn cast(edit world: World, at: Vec2) {
  @last_cast = Cast { at }
  count = world.net(:around(at))
  toasts.show(
    "The net caught {if count == 0 { "no" } else { count.with_commas() }} fish.",
    duration: 3s,
  )
}

pub fn fade(seconds: F32) {
  last = @last_cast else return
  @last_cast = if last.age < ring_seconds { Cast { ..last, age: last.age + seconds } } else { none }
}

// One ring shows where the net last fell, and a fainter one where it would fall next.
pub fn rings(camera: Camera, is_in_hand: Bool) -> List<Cue> {
  var shown = List<Cue>()
  if is_in_hand and @aim is some(pixel) {
    shown.push(cues.net_ring(camera.place_under(pixel), 0.5))
  }

  if @last_cast is some(last) {
    shown.push(cues.net_ring(last.at, smoothstep(ring_seconds, ring_seconds / 2, last.age)))
  }

  shown
}
