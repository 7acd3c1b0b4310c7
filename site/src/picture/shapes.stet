// Small tools for cutting animals out of quads.
import shading { Camera2d, Rgb, Rgba, Vec2, saturate, vec2 }

// Whether something within `margin` meters of this place could be seen.
pub fn is_in_view(view: Camera2d, at: Vec2, margin: F32) -> Bool {
  view.top_left.x - margin < at.x < view.top_left.x + view.size.x + margin
    and view.top_left.y - margin < at.y < view.top_left.y + view.size.y + margin
}

// An offset as an animal sees it: x is ahead, and y is to its right.
pub fn as_seen(offset: Vec2, facing: Vec2) -> Vec2 {
  vec2(facing.dot(offset), facing.cross(offset))
}

// Roughly the distance outside an ellipse.
pub fn ellipse(offset: Vec2, radii: Vec2) -> F32 {
  ((offset / radii).length() - 1) * min(radii.x, radii.y)
}

// The distance to a straight line that has two ends.
pub fn segment(at: Vec2, from: Vec2, to: Vec2) -> F32 {
  along = saturate((at - from).dot(to - from) / max((to - from).length_squared(), 0.000001))
  (at - from.mix(to, along)).length()
}

// Joins two shapes, and fills in the corner between them.
pub fn melt(a: F32, b: F32, softness: F32) -> F32 {
  min(a, b) - saturate(1 - (a - b).abs() / softness).powi(2) * softness / 4
}

// Lays a color over a premultiplied one.
pub fn paint(under: Rgba, color: Rgb, alpha: F32) -> Rgba { under.mix(color.opaque(), alpha) }
