// The ribbons that show where each party has been. Each stretch has the color of whoever led it.
import gpu
import graphics { RenderPass }
import shading { Camera2d, Quad, Rgb, Rgba, Vec2, mix, rgb, smoothstep }
import ../life/track { Leader, Track }
import ../life/world { World }
import ../rules/ledger { OctopusId }
import ./fishes { livery }
import ./shapes { is_in_view, segment }
import ./water { Water }

const own_lead = rgb(1, 0.07, 0.07)

pub data Stretch { from: Vec2, to: Vec2, color: Rgb, radius: F32, alpha: F32 }

fn color_of(leader: Leader?) -> Rgb {
  if leader is some(fish) { livery(fish.species) } else { own_lead }
}

// The party that's being watched has a bolder track, and each of its fish has a fine one of its
// own.
pub fn in_view(world: World, watched: OctopusId, view: Camera2d, water: Water) -> List<Stretch> {
  var stretches = List<Stretch>()
  plain = Pen {
    view,
    now: world.habitat.time,
    pixel: water.pixel,
    radius: 0.04,
    alpha: mix(0.6, 1, water.remoteness),
  }

  for party in world.parties {
    if not is_in_view(view, party.octopus.body.at, 50) { continue }
    pen = if party.octopus.id == watched { Pen { ..plain, radius: 0.06, alpha: 1 } } else { plain }
    pen.trace(edit stretches, party.track, party.octopus.body.at, leader => color_of(leader))
  }

  fine = Pen { ..plain, radius: 0.016, alpha: 0.7 }
  for fish in world.parties[watched].companions {
    fine.trace(edit stretches, fish.wake, fish.body.at, _ => livery(fish.species))
  }

  stretches
}

data Pen { view: Camera2d, now: F64, pixel: F32, radius: F32, alpha: F32 }

// It works back from the animal itself, and fades as it goes. From far away it joins only every
// few footprints, and always the same ones, so that the line doesn't shiver.
fn Pen.trace(
  self,
  edit stretches: List<Stretch>,
  track: Track,
  animal: Vec2,
  ink: fn(Leader?) -> Rgb,
) {
  spacing = (@pixel * 30).to_int_clamped(1, 3)
  var to = animal, leader = track.prints.last()?.leader
  for index in reverse 0..track.prints.size {
    if (track.faded + index) % spacing != 0 { continue }
    print = track.prints[index]
    if is_in_view(@view, to, 2) {
      freshness = smoothstep(1, 0.1, F32((@now - print.time) / track.seconds))
      radius = max(@radius * mix(0.35, 1, freshness), @pixel * 0.6)
      stretches.push(Stretch {
        from: print.at,
        to,
        color: ink(leader),
        radius,
        alpha: @alpha * freshness,
      })
    }

    (to, leader) = (print.at, print.leader)
  }
}

// A bright thread in a soft glow.
fn Stretch.color_at(self, at: Vec2, water: Water) -> Rgba {
  distance = segment(at, @from, @to)
  glow = smoothstep(@radius * 5, 0, distance).powi(2) * 0.3
  @color.opaque() * (max(water.cover(distance - @radius), glow) * @alpha)
}

// Keeping the brighter of two stretches hides the joints where they overlap.
pub fn draw(edit pass: RenderPass, stretches: [Stretch], water: Water) {
  pass.draw_quads(
    gpu.Buffer.of(stretches),
    :max,
    stretch => Quad.stroke(stretch.from, stretch.to, stretch.radius * 5),
    (pixel, stretch) => stretch.color_at(pixel.position_2d(), water),
  )
}
