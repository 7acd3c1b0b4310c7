// An octopus puts up with freeloaders for a while, and then punches one.
import shading { Vec2, smoothstep }
import ../rules/memory { FishId }
import ./fish { Fish }
import ./octopus { Octopus }

// It loses its temper after this many seconds in a freeloader's company, or sooner with several.
const forbearance: F32 = 12

// A swing is begun at a fish that's this near, and misses one that gets beyond the arm's reach.
const tempting_distance: F32 = 2.1
const longest_reach: F32 = 2.7

pub const wind_up_seconds: F32 = 0.55
const swing_seconds: F32 = 1.25

// `aim` follows the fish until the blow lands, or until the swing `is_spoiled`.
pub data Swing { fish: FishId, aim: Vec2, clock: F32 = 0, is_spoiled: Bool = false }

pub data Temper { anger: F32 = 0, swing: Swing? = none }

// How dark the octopus has turned, from 0 to 1.
pub fn Temper.darkness(self) -> F32 {
  swing = @swing else return smoothstep(forbearance * 0.6, forbearance, @anger) * 0.3
  smoothstep(-0.2, 0.3, swing.clock) * smoothstep(swing_seconds, swing_seconds - 0.4, swing.clock)
}

// A swing at this fish will miss, even if the fish is back in time for it.
pub fn Temper.lose_sight_of(edit self, fish: FishId) {
  if edit @swing is some(swing) and swing.fish == fish { swing.is_spoiled = true }
}

// Returns the companion that a swing reaches on this step.
pub fn Temper.step(edit self, host: Octopus, companions: [Fish], seconds: F32) -> FishId? {
  claim if old @swing is some(swing) and swing.is_spoiled {
    result is none and (@swing is none or @swing?.is_spoiled == true)
  }

  if @swing is none {
    @simmer(host, companions, seconds)
    return none
  }

  @follow_through(host, companions, seconds)
}

// It waits to see whether a fish was right, though its anger builds meanwhile.
fn Temper.simmer(edit self, host: Octopus, companions: [Fish], seconds: F32) {
  var is_provoked = false
  for fish in companions {
    if not host.memory.of(fish.id).is_freeloader() { continue }
    is_provoked = true
    @anger += seconds
    is_tempting = host.body.distance_to(fish.body.at) < tempting_distance and host.spread() == 0
    if @anger > forbearance and is_tempting and not fish.is_heeded_by(host) {
      (@anger, @swing) = (0, Swing { fish: fish.id, aim: fish.body.at })
      return
    }
  }

  if not is_provoked { @anger = max(@anger - seconds, 0) }
}

fn Temper.follow_through(edit self, host: Octopus, companions: [Fish], seconds: F32) -> FishId? {
  var swing = try @swing
  had_landed = swing.clock >= wind_up_seconds
  swing.clock += seconds
  @swing = if swing.clock < swing_seconds { swing } else { none }
  if had_landed or swing.is_spoiled { return none }

  at = companions[try companions.find_where(fish => fish.id == swing.fish)].body.at
  if host.body.distance_to(at) > longest_reach { return none }
  @swing = Swing { ..swing, aim: at }
  if swing.clock >= wind_up_seconds { swing.fish } else { none }
}
