// How every animal swims.
import math { tau }
import shading { Vec2, direction, mix, modulo }

// `facing` is one meter long. `turning` is in radians a second, and `stroke` is the angle that the
// tail or the arms have reached in their cycle.
pub data Body {
  at: Vec2,
  facing: Vec2,
  velocity: Vec2 = Vec2.zero(),
  turning: F32 = 0,
  stroke: F32 = 0,
}

// Heads for `goal`, and slows down on arriving. A high `agility` changes course quickly.
pub fn Body.swim_to(edit self, goal: Vec2, top_speed: F32, agility: F32, seconds: F32) {
  offset = goal - @at
  wanted = offset * min(agility * 0.6, top_speed / max(offset.length(), 0.001))
  @velocity = @velocity.mix(wanted, min(agility * seconds, 1))
  @at += @velocity * seconds
}

// Turns the way that it's going, or toward `interest` once it has nearly stopped.
pub fn Body.turn(edit self, interest: Vec2, quickness: F32, seconds: F32) {
  wanted = @velocity + (interest - @at).normalize_or_zero() * 0.4
  angle = @facing.cross(wanted).atan2(@facing.dot(wanted))
  @turning = mix(@turning, angle * quickness, min(seconds * quickness * 3, 1))
  @facing = @facing.rotate(direction(@turning * seconds)).normalize_or_zero()
}

pub fn Body.beat(edit self, strokes_a_second: F32, seconds: F32) {
  @stroke = modulo(@stroke + strokes_a_second * tau * seconds, tau)
}

pub fn Body.distance_to(self, place: Vec2) -> F32 { (place - @at).length() }

// The velocity with which it's nudged away from something that's nearer than `room`.
pub fn Body.push_from(self, other: Vec2, room: F32) -> Vec2 {
  distance = @distance_to(other)
  if distance >= room { return Vec2.zero() }
  (@at - other) * ((room - distance) * 4 / max(distance, 0.01))
}
