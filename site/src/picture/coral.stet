// The corals, and the other things that sit still on the bed.
import gpu
import graphics { Fragment, RenderPass }
import math { tau }
import shading {
  Quad, Rgb, Rgba, Vec2, cos, direction, fract, mix, noise, random, rgb, saturate, sin, smoothstep,
  srgb, vec2,
}
import ../life/reef { Reef, drop_off, rockiness, scatter }
import ./seabed
import ./water { Water, shadow_slant, through_water }

pub type Kind = brain | plate | staghorn | anemone | cushion | grass | starfish

// `seed` is from 0 to 1, and makes each colony a little different.
pub data Colony { kind: Kind, at: Vec2, radius: F32, color: Rgb, depth: F32, seed: F32 }

const spacing: F32 = 0.62
const on_rock: [Kind; _] = [:plate, :brain, :staghorn, :cushion, :anemone, :staghorn, :plate]
const palette: [u32; _] = [0xe88a7a, 0xd9a05e, 0xb9b06a, 0x5fb39a, 0x6f8fd0, 0xa67fc9, 0xe08bb0]

// ## Planting

// The large colonies come first, so that small ones grow on top of them.
pub fn plant(reef: Reef) -> List<Colony> {
  columns = (reef.radius.x * 2 / spacing).to_int_clamped()
  rows = (reef.radius.y * 2 / spacing).to_int_clamped()
  var colonies = List<Colony>()
  for spot in 0..columns * rows {
    at = (vec2(F32(spot % columns), F32(spot / columns)) + scatter(spot)) * spacing - reef.radius
    height = rockiness(reef.radius, at)
    colony = if height > 0 { coral_at(reef, at, spot) } else { weed_at(reef, at, spot, height) }
    if colony is some(found) { colonies.push(found) }
  }

  colonies.sorted_by(colony => -colony.radius)
}

// Neighbors tend to share a kind and a color, as they would if they'd spread from one parent.
fn coral_at(reef: Reef, at: Vec2, spot: Int) -> Colony? {
  (chance, luck) = (scatter(spot + 1_000_000), scatter(spot + 2_000_000))
  radius = 0.25 + luck.x.powi(2) * 0.5
  if not reef.crevices_within(at, 0.3 + radius * 0.8).is_empty() { return none }

  kind = on_rock[pick(noise(at * 0.4 + 300) * 1.5 + chance.x * 0.4, on_rock.size)]
  hue = palette[pick(noise(at * 0.11 + 500) * 1.7 + chance.y * 0.3, palette.size)]
  color = srgb(hue) * (0.42 + luck.y * 0.3)
  Colony { kind, at, radius, color, depth: seabed.depth_at(reef.radius, at) * 0.45, seed: luck.y }
}

// Sea grass grows in meadows on the open sand, and starfish wander near the rock.
fn weed_at(reef: Reef, at: Vec2, spot: Int, height: F32) -> Colony? {
  if drop_off(reef.radius, at) > 0.3 { return none }
  (chance, seed) = (random(spot + 3_000_000), random(spot + 4_000_000))
  depth = seabed.depth_at(reef.radius, at)
  if height < -0.06 and chance < noise(at * 0.19 + 700) * 4 - 2.9 {
    return Colony {
      kind: :grass,
      at,
      radius: 0.3 + seed * 0.25,
      color: srgb(0x6f9a48),
      depth,
      seed,
    }
  }

  if chance < 0.992 or height > -0.03 { return none }
  Colony { kind: :starfish, at, radius: 0.17, color: srgb(0xe0704a), depth: depth * 0.5, seed }
}

fn pick(amount: F32, count: Int) -> Int {
  (fract(amount) * F32(count)).to_int_clamped(0, count - 1)
}

// ## Drawing

// A place on a colony. `outside` is its distance beyond the outline, in the colony's radii.
data Surface { outside: F32, light: F32, pallor: F32 = 0 }

pub fn draw(edit pass: RenderPass, colonies: gpu.Buffer<Colony>, water: Water) {
  pass.draw_quads(
    colonies,
    :premultiplied,
    colony => Quad.square(colony.at, colony.radius * 1.45),
    (pixel, colony) => colony.color_at(pixel, water),
  )
}

fn Colony.color_at(self, pixel: Fragment, water: Water) -> Rgba {
  offset = (pixel.position_2d() - @at) / @radius
  surface = @surface_at(offset, water.time)
  light = mix(0.85, surface.light, water.detail(0.09))
  sunward = 1 - offset.dot(shadow_slant) * 0.3
  color = @color.mix(rgb(0.75, 0.7, 0.6), surface.pallor) * (light * sunward)

  cover = water.cover(surface.outside * @radius)
  bulk: F32 = if @kind is :grass | :starfish { 0.12 } else { 0.55 }
  shadow = smoothstep(1.2, 0.55, (offset - shadow_slant * 0.22).length()) * bulk

  // At night the growing tips fluoresce, in slow waves.
  pulse = 0.6 + sin(water.time * 0.7 + @at.x * 0.5 + @at.y * 0.3) * 0.4
  glow = @color * @color * (water.light.night * pulse * (surface.pallor * 60 + light))
  ((through_water(color, @depth) + glow) * cover).with_alpha(max(cover, shadow))
}

fn Colony.surface_at(self, offset: Vec2, time: F32) -> Surface {
  (reach, angle) = (offset.length(), offset.y.atan2(offset.x + 0.00001) + @seed * 40)
  grain = offset * @radius + @seed * 90
  match @kind {
    :brain => brain(reach, grain)
    :plate => plate(reach, angle, grain)
    :staghorn => staghorn(reach, angle, grain)
    :cushion => cushion(reach, angle, grain)
    :anemone => anemone(reach, angle + sin(time * 1.1 + @at.x + reach * 3) * reach * 0.12)
    :grass => grass(reach, angle + sin(time * 0.9 + @at.x * 0.6 + angle) * reach * 0.25)
    :starfish => Surface {
      outside: reach - 0.3 - (0.5 + cos(angle * 5) * 0.5).powi(3) * 0.7,
      light: 1.1,
    }
  }
}

// A dome whose ridges follow the contours of noise, which makes a maze.
fn brain(reach: F32, grain: Vec2) -> Surface {
  dome = saturate(1 - reach * reach).sqrt()
  ridge = sin(noise(grain * 5.5) * 21)
  Surface {
    outside: reach - 0.9 - noise(grain * 3) * 0.1,
    light: (0.4 + dome * 0.7) * (0.85 + ridge * 0.25),
  }
}

// A wavy shelf with rings of growth, and a pale rim where it's still growing.
fn plate(reach: F32, angle: F32, grain: Vec2) -> Surface {
  along = reach / (0.9 + sin(angle * 5) * 0.05 + sin(angle * 8 + 1) * 0.035)
  tier = fract(along * 2.99)
  light = 0.5 + tier * 0.5 + sin(angle * 37) * 0.05 + noise(grain * 30) * 0.15
  Surface { outside: along - 1, light, pallor: smoothstep(0.75, 1, tier) * 0.3 }
}

// Each branch forks halfway along.
fn staghorn(reach: F32, angle: F32, grain: Vec2) -> Surface {
  around = angle / tau * 9 + noise(grain * 6) * 0.5
  across = ((fract(around) - 0.5).abs() - smoothstep(0.35, 0.95, reach) * 0.27).abs() * reach * 0.7
  tip = 0.72 + noise(direction(angle) * 3 + grain * 0.5) * 0.35
  outside = vec2(across, max(reach - tip, 0)).length() - 0.085
  Surface {
    outside,
    light: 0.45 + reach * 0.85 - across * 4,
    pallor: smoothstep(-0.25, 0.1, reach - tip) * 0.45,
  }
}

// A mound of knobs.
fn cushion(reach: F32, angle: F32, grain: Vec2) -> Surface {
  cell = (grain.rotate(vec2(6, 4)) + noise(grain * 4)).map(fract) - 0.5
  knob = saturate(1 - cell.length_squared() * 3.2)
  light = (0.45 + knob * 0.65 - cell.y * 0.3) * (1.15 - reach * reach * 0.5)
  Surface {
    outside: reach - 0.78 - knob * 0.14 - sin(angle * 3) * 0.06,
    light,
    pallor: knob.powi(6) * 0.2,
  }
}

fn anemone(reach: F32, angle: F32) -> Surface {
  (outer, inner) = (cos(angle * 11).abs(), cos(angle * 7 + 1).abs())
  is_inner = reach < 0.3 + inner * 0.35
  along = reach / (if is_inner { 0.65 } else { 1.0 })
  light = 0.35 + along * (if is_inner { inner } else { outer })
  Surface { outside: reach - 0.55 - outer * 0.45, light, pallor: smoothstep(0.7, 1, along) * 0.35 }
}

fn grass(reach: F32, angle: F32) -> Surface {
  across = (fract(angle / tau * 11) - 0.5).abs() * reach * 0.57
  Surface {
    outside: across - 0.075 * (1 - reach / (0.8 + sin(angle * 4) * 0.2)),
    light: 0.5 + reach,
  }
}
