// The path that an animal has lately taken.
import shading { Vec2 }
import ../rules/memory { FishId }
import ./species { Species }

const stride: F32 = 0.3

// A fish that an octopus is following.
pub data Leader { fish: FishId, species: Species }

// `leader` is the fish that was being followed on the way to this place.
pub data Footprint { at: Vec2, time: F64, leader: Leader? }

// The oldest footprint comes first, and each lasts for `seconds`. `faded` counts those that are
// gone.
pub type Track {
  pub readonly seconds: F64,
  pub readonly prints: List<Footprint> = [],
  pub readonly faded: Int = 0,
}

pub fn Track.new(seconds: F64) -> Track { Track { seconds } }

pub fn Track.extend(edit self, at: Vec2, time: F64, leader: Leader?) {
  if @prints.size > 0 and (@prints[@prints.size - 1].at - at).length_squared() < stride * stride {
    return
  }

  @prints.push(Footprint { at, time, leader })
  while @prints[0].time < time - @seconds {
    _ = @prints.remove(0)
    @faded += 1
  }
}
