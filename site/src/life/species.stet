// The kinds of fish.

// A scout's `nose` is how strongly the smell of shrimp draws it, and its `haste` is the chance that
// it signals at an empty crevice.
pub type Role = scout(nose: F32, haste: F32) | blocker | scrounger

// `grip` is the chance that a snap catches a shrimp, and `pace` is in meters a second.
pub table Species | role: Role        | grip: F32 | pace: F32 | length: F32 {
  goatfish        | :scout(0.9, 0.08) | 0.55      | 2.0       | 1.0
  wrasse          | :scout(0.25, 0.8) | 0.55      | 2.6       | 0.88
  grouper         | :blocker          | 0.8       | 2.5       | 1.3
  sergeant        | :scrounger        | 0.75      | 2.2       | 0.76
}
