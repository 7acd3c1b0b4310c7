// The world's luck. The same seed always plays out the same way.
import math { tau }
import shading { Vec2, direction, mix, random }

pub type Dice { rolls: u32 }

pub fn Dice.new(seed: u32) -> Dice { Dice { rolls: seed *% 0x9e3779b9 } }

// At least 0, and less than 1.
pub fn Dice.fraction(edit self) -> F32 {
  @rolls = @rolls +% 1
  random(@rolls)
}

pub fn Dice.chance(edit self, probability: F32) -> Bool { @fraction() < probability }

pub fn Dice.between(edit self, low: F32, high: F32) -> F32 { mix(low, high, @fraction()) }

pub fn Dice.below(edit self, count: Size) -> Size {
  require count > 0

  (@fraction() * F32(count)).to_int_clamped(0, count - 1)
}

// A step of one meter, in any direction.
pub fn Dice.bearing(edit self) -> Vec2 { direction(@fraction() * tau) }
