// The sand and the bare rock.
import shading { Rgb, Vec2, mix, noise, rgb, saturate, smoothstep, vec2 }
import ../life/reef { drop_off, rockiness }
import ./water { Water, shadow_slant, through_water }

// The meters of water over the sand. Broad lagoons and shoals give the whole reef a shape.
pub fn depth_at(radius: Vec2, at: Vec2) -> F32 {
  lagoon = smoothstep(0.2, 0.85, noise(at.rotate(vec2(0.024, 0.017)) + 11))
  3.1 + lagoon * 2.2 + drop_off(radius, at).powi(2) * 22
}

pub fn color_at(radius: Vec2, at: Vec2, water: Water) -> Rgb {
  height = rockiness(radius, at)
  lumpiness = lumps(at)
  edge = height + (lumpiness - 0.5) * 0.05

  // The rock shades the sand beside it, and the sand dips away between the heads of rock.
  shadow = smoothstep(-0.035, 0.025, rockiness(radius, at - shadow_slant * 0.5))
  dip = smoothstep(0, -0.3, height) * 1.6
  depth = depth_at(radius, at)
  floor = through_water(sand(at, height, water) * (1 - shadow * 0.55), depth + dip)

  slope = (lumps(at + shadow_slant * 0.06) - lumpiness) * 3.5 * water.detail(0.2)
  stone = through_water(rock(at, lumpiness) * saturate(0.62 + slope), depth * 0.62)
  floor.mix(stone, water.cover(edge * -9))
}

// The ripples in the sand die away near rock, where there's rubble.
fn sand(at: Vec2, height: F32, water: Water) -> Rgb {
  across = at.x * 4.5 + at.y * 10.5 + noise(at * 0.55) * 9 + noise(at * 1.6) * 2
  ripple = (across + across.sin() * 0.5).sin() * smoothstep(-0.01, -0.12, height)
  grain = noise(at.rotate(vec2(19, 13))) - 0.5
  rubble = smoothstep(0.72, 0.8, noise(at.rotate(vec2(5, 6)))) * smoothstep(-0.09, 0, height)
  texture = ripple * 0.07 * water.detail(0.3) + (grain * 0.14 - rubble * 0.3) * water.detail(0.1)
  rgb(0.6, 0.6, 0.5) * (1 + texture)
}

fn rock(at: Vec2, lumpiness: F32) -> Rgb {
  algae = smoothstep(0.35, 0.7, noise(at.rotate(vec2(0.7, 0.9)) + 5))
  rgb(0.2, 0.11, 0.14).mix(rgb(0.13, 0.15, 0.08), algae) * mix(0.45, 1.5, lumpiness)
}

fn lumps(at: Vec2) -> F32 {
  noise(at.rotate(vec2(1.5, 0.8))) * 0.6
    + noise(at.rotate(vec2(2.2, -3.9))) * 0.28
    + noise(at.rotate(vec2(9, 7))) * 0.12
}
