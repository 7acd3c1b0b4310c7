// The day goes by in four minutes. It changes how the reef looks, and nothing that the animals do.
import math { tau }
import shading { Rgb, cos, rgb, smoothstep, white }

const day_seconds = 240.0

// `sun` is the light that shadows keep off, and `sky` is the light that's everywhere. `night` runs
// from 0 to 1.
pub data Daylight { sun: Rgb, sky: Rgb, night: F32 }

// The reef opens in the morning.
pub fn Daylight.at(time: F64) -> Daylight {
  height = cos(F32((time / day_seconds - 0.2).floor_mod(1)) * tau)
  (day, night) = (smoothstep(-0.45, 0.05, height), smoothstep(-0.5, -0.8, height))
  Daylight {
    sun: rgb(2.1, 0.6, 0.55).mix(rgb(0.9, 0.95, 0.8), day).mix(rgb(0.1, 0.16, 0.3), night),
    sky: rgb(0.36, 0.2, 0.55).mix(rgb(0.3, 0.38, 0.5), day).mix(rgb(0.06, 0.08, 0.22), night),
    night,
  }
}

// The animals are never as dim as the bed, so that they're easy to watch at any hour.
pub fn Daylight.on_animals(self) -> Rgb { (@sun * 0.75 + @sky).min(white).mix(white, 0.72) }
