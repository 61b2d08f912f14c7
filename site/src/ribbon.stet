// The shape in which the dough falls from the van. It's different for each `whim`.
import shading { Vec2, exp, noise, sin, smoothstep, vec2 }
import ./coast { causeway_length }

pub const half_width: F32 = 3

// The ribbon begins this far east.
pub const start: F32 = 6

pub data Ribbon { whim: F32 }

// The ribbon flops from one side of the road to the other.
pub fn Ribbon.middle(self, x: F32) -> Vec2 {
  swing = sin(x / 6 + noise(vec2(x / 40, @whim)) * 4) * (0.5 + noise(vec2(@whim, x / 40)) * 0.8)
  coast.road_at(x) + vec2(0, swing * smoothstep(causeway_length, causeway_length - 20, x))
}

// A place that's just inside the ribbon's edge, in this direction from its middle.
pub fn Ribbon.hem(self, x: F32, outward: Vec2) -> Vec2 {
  @middle(x) + outward * (@half_width_at(x) * 0.92)
}

fn Ribbon.half_width_at(self, x: F32) -> F32 {
  half_width * (0.85 + noise(vec2(x / 9, @whim + 5)) * 0.3)
}

// This is 1 along the middle and 0 at the edge, and falls to -1 outside.
pub fn Ribbon.depth_at(self, at: Vec2) -> F32 {
  outward = (at - @middle(max(at.x, start))).length() / @half_width_at(at.x)
  2 * exp(-0.693 * outward * outward) - 1
}
