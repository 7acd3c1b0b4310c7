// The dark mouths of the crevices.
import gpu
import graphics { Fragment, RenderPass }
import shading { Quad, Rgba, Vec2, direction, noise, random, rgb, saturate, smoothstep, vec2 }
import ../life/reef { Reef }
import ./shapes { is_in_view }
import ./water { Water, shadow_slant }

data Mouth { at: Vec2, angle: F32 }

pub fn draw(edit pass: RenderPass, reef: Reef, water: Water) {
  var mouths = List<Mouth>()
  for id, at in reef.crevices {
    if is_in_view(pass.camera, at, 1) { mouths.push(Mouth { at, angle: random(id) * 6 }) }
  }

  pass.draw_quads(
    gpu.Buffer.of(mouths),
    :alpha,
    mouth => Quad.square(mouth.at, 0.7),
    (pixel, mouth) => mouth.color_at(pixel, water),
  )
}

// A ragged hole, whose lip catches the sun on the far side.
fn Mouth.color_at(self, pixel: Fragment, water: Water) -> Rgba {
  offset = pixel.position_2d() - @at
  squashed = offset.rotate(direction(@angle)) * vec2(0.85, 1.2)
  outside = squashed.length() - 0.27 - noise(offset * 5 + @angle * 20) * 0.12
  sunlit = saturate(0.45 + offset.dot(shadow_slant) * 1.6)
  lip = rgb(0.13, 0.17, 0.19) * (0.3 + sunlit * (0.7 + noise(offset * 17) * 0.7))
  hole = rgb(0.002, 0.006, 0.016).mix(lip * 0.45, smoothstep(-0.16, 0, outside) * sunlit)
  lip.mix(hole, water.cover(outside)).with_alpha(smoothstep(0.2, 0.04, outside))
}
