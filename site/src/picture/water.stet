// The water and its light, which every shader shares, so that the picture looks like one place.
import shading { Rgb, Vec2, Vec3, direction, fract, mix, rgb, saturate, smoothstep, vec2 }
import ./daylight { Daylight }

// The way that shadows fall, for each meter that a thing is above the bed.
pub const shadow_slant = vec2(0.55, 0.8)

// `pixel` is the width of one pixel, in meters. `remoteness` goes from 0 when the view is of a few
// parties to 1 when it's of the whole reef.
pub data Water { time: F32, pixel: F32, remoteness: F32, light: Daylight }

// How much of a pixel is inside a shape, given its distance outside the shape's edge in meters.
pub fn Water.cover(self, outside: F32) -> F32 { saturate(0.5 - outside / (@pixel * 1.3)) }

// This fades from 1 to 0 as a pattern of this size gets too fine to draw without shimmering.
pub fn Water.detail(self, size: F32) -> F32 { smoothstep(1.2, 4, size / @pixel) }

// The net of bright lines that the waves focus sunlight into, from 0 to about 1. Three lattices of
// lenses drift through each other, and the light gathers wherever no lens is near.
pub fn Water.caustics(self, at: Vec2) -> F32 {
  bent = at + vec2((at.y * 1.3 + @time * 0.7).sin(), (at.x * 1.1 - @time * 0.6).sin()) * 0.16
  var nearest: F32 = 1
  for layer in 0..3 {
    turned = bent.rotate(direction(F32(layer) * 2.2 + 0.4)) * (0.62 + F32(layer) * 0.13)
    lattice = Vec3.of(turned + @time * 0.05, turned.dot(vec2(0.37, 0.23)) + @time * 0.11)
    nearest = min(nearest, (lattice.map(fract) - 0.5).length())
  }

  mix(0.12, min(nearest.powi(6) * 15, 1.2), @detail(0.2))
}

// The waves make the bed seem to wobble by this much.
pub fn Water.refraction(self, at: Vec2) -> Vec2 {
  vec2((at.y * 1.9 + at.x * 0.7 + @time * 1.3).sin(), (at.x * 1.7 - at.y * 0.5 + @time).sin())
    * 0.014
}

// How a color looks through this many meters of water, which soaks up red first.
pub fn through_water(color: Rgb, depth: F32) -> Rgb {
  kept = rgb((depth * -0.5).exp(), (depth * -0.2).exp(), (depth * -0.16).exp())
  color * kept + rgb(0.002, 0.035, 0.095) * (1 - kept.g)
}
