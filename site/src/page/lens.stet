// The page's camera, and the ways that it's moved.
import browser
import shading { Vec2, vec2 }
import extra/gestures { Motion }
import ./camera { Camera }

// A dive from the whole reef magnifies the gap between the octopus and the middle of the window. At
// its usual pace the camera would lose sight of the octopus, so it closes in this many times as
// fast.
const haste_while_zooming: F32 = 5

pub var camera = Camera {}
pub var is_following = true

// The scale that the camera is easing toward.
var wanted_scale: F32? = none

pub live is_overview = (@wanted_scale else @camera.scale) < @camera.widest_scale() * 2

// Dragging lets go of the party that's being followed, but zooming doesn't.
pub fn move(motion: Motion) {
  if motion.scale == 1 and motion.pointer_count < 2 { @is_following = false }
  @wanted_scale = none
  @camera.pan_and_zoom(motion)
}

// extra/gestures would leave the keys to whichever button has the focus, but none has a use for
// them.
pub fn press_key(event: KeyEvent) {
  on_reef = KeyEvent { ..event, target_is_self: true }
  if gestures.key(on_reef, F64(@camera.window.x), F64(@camera.window.y)) is some(motion) {
    move(motion)
  }
}

// From the view of the whole reef, this also dives in.
pub fn follow_party() {
  @is_following = true
  if @is_overview { @wanted_scale = @camera.party_scale() }
}

pub fn jump_to(place: Vec2) {
  (@camera.center, @camera.scale, @wanted_scale) = (place, @camera.party_scale(), none)
}

// Goes out to the whole reef, or from there back in to the party.
pub fn toggle_overview() {
  @wanted_scale = if @is_overview { @camera.party_scale() } else { @camera.widest_scale() }
  @is_following = true
}

// Moves the camera on by one step, in which the watched octopus has swum from `before` to `place`.
pub fn step(before: Vec2, place: Vec2, seconds: F32) {
  if @wanted_scale is some(scale) {
    @camera.zoom_toward(scale, seconds)
    if (@camera.scale / scale - 1).abs() < 0.005 { @wanted_scale = none }
  }

  if @is_following {
    haste: F32 = if @wanted_scale is none { 1 } else { haste_while_zooming }
    @camera.follow_octopus(before, place, seconds * haste)
  }
}

pub fn fit(canvas: HTMLCanvasElement) {
  is_going_out = @wanted_scale == @camera.widest_scale()
  @camera.resize(vec2(F32(max(canvas.client_width, 1)), F32(max(canvas.client_height, 1))))
  if is_going_out { @wanted_scale = @camera.widest_scale() }
}
