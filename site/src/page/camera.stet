// The part of the reef that the window shows.
import shading { Camera2d, Vec2, vec2 }
import extra/gestures { Motion }
import ../life/reef { full_radius }

const closest_scale: F32 = 190

// How far in from the window's edges the reef may be covered, in CSS pixels. They follow from
// style.css, with some room to spare: the sides from --panel-width and --edge, and the bottom from
// --toolbar-room. windows.tests fails if they're too small.
const covered_at_sides: F32 = 360
const covered_at_bottom: F32 = 160

// In any window, style.css leaves 30 pixels clear round the middle. The octopus's head takes 10.
const least_clear_reach: F32 = 20

// `window` is in CSS pixels, and `scale` is how many of them a meter takes.
pub data Camera { center: Vec2 = Vec2.zero(), scale: F32 = 58, window: Vec2 = vec2(1280, 800) }

pub fn Camera.view(self) -> Camera2d {
  Camera2d { top_left: @place_under(Vec2.zero()), size: @window / @scale }
}

pub fn Camera.place_under(self, pixel: Vec2) -> Vec2 { @center + (pixel - @window / 2) / @scale }

pub fn Camera.pixel_of(self, place: Vec2) -> Vec2 { (place - @center) * @scale + @window / 2 }

// The scale at which the whole reef just fits in the window.
pub fn Camera.widest_scale(self) -> F32 {
  fit = @window / (full_radius * 2.1)
  min(min(fit.x, fit.y), closest_scale)
}

// The scale at which a party has room to hunt.
pub fn Camera.party_scale(self) -> F32 { (min(@window.x, @window.y) / 13.5).clamp(36, 90) }

// An octopus that's this many pixels from the middle of the window is clear of all that style.css
// puts over the reef, apart from the logbook.
pub fn Camera.clear_reach(self) -> F32 {
  reach = min(@window.x / 2 - covered_at_sides, @window.y / 2 - covered_at_bottom)
  max(reach, least_clear_reach)
}

// A view of the whole reef stays one. A zoom out to it stops just short of the widest scale.
pub fn Camera.resize(edit self, window: Vec2) {
  if window == @window { return }
  was_whole = @scale < @widest_scale() * 1.01
  @window = window
  @scale = if was_whole { @widest_scale() } else { max(@scale, @widest_scale()) }
  @keep_reef_in_sight()
}

// What was under the gesture stays under it.
pub fn Camera.pan_and_zoom(edit self, motion: Motion) {
  end = vec2(F32(motion.x), F32(motion.y))
  held = @place_under(end - vec2(F32(motion.dx), F32(motion.dy)))
  @scale = (@scale * F32(motion.scale)).clamp(@widest_scale(), closest_scale)
  @center += held - @place_under(end)
  @keep_reef_in_sight()
}

// The octopus has just swum from `before` to `place`. The camera lags a little, which smooths out
// the surges, but is towed along if the octopus would otherwise get behind a panel.
pub fn Camera.follow_octopus(edit self, before: Vec2, place: Vec2, seconds: F32) {
  tether = max(@clear_reach() / @scale, (before - @center).length())
  lag = (place - @center).length()
  if lag > tether { @center = place.mix(@center, tether / lag) }
  @center = @center.mix(place, seconds * 1.4)
  @keep_reef_in_sight()
}

pub fn Camera.zoom_toward(edit self, scale: F32, seconds: F32) {
  @scale *= (scale / @scale).pow(seconds * 3)
  @keep_reef_in_sight()
}

// The wider the view, the less it may stray, so the widest one is of the whole reef. A view of
// one party can reach the very edge, or an octopus there would be behind a panel.
fn Camera.keep_reef_in_sight(edit self) {
  slack = full_radius * 1.1 * max(1 - @widest_scale() / @scale, 0)
  @center = @center.max(slack * -1).min(slack)
}
