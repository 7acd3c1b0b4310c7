// The page's camera, and the ways that it's moved.
import browser
import shading { Vec2, vec2 }
import extra/gestures { Motion }
import ./camera { Camera }

pub var camera = Camera {}
pub var is_following = true

// Dragging lets go of the party that's being followed, but zooming doesn't.
pub fn move(motion: Motion) {
  if motion.scale == 1 and motion.pointer_count < 2 { @is_following = false }
  @camera.follow(motion)
}

pub fn press_key(event: KeyEvent) {
  if gestures.key(event, F64(@camera.window.x), F64(@camera.window.y)) is some(motion) {
    move(motion)
  }
}

pub fn follow_party() { @is_following = true }

pub fn jump_to(place: Vec2) { @camera.center = place }

pub fn glide(party: Vec2, seconds: F32) {
  if @is_following { @camera.glide_to(party, seconds) }
}

pub fn fit(canvas: HTMLCanvasElement) {
  @camera.window = vec2(F32(max(canvas.client_width, 1)), F32(max(canvas.client_height, 1)))
}
