// The map. The causeway runs east from the mainland, at x = 0, to the island, and y runs south.
// Distances are in paces, and the van is about twelve of them long.
import shading { Vec2, noise, sin, smoothstep, vec2 }
import ./day

pub const causeway_length: F32 = 640
pub const road_half_width: F32 = 6
pub const island = vec2(704, -4)
pub const lighthouse = vec2(668, -42)

pub data Rock { at: Vec2, radius: F32 }

pub const rocks: [Rock; _] = [
  rock_beside(62, 23, 5.5),
  rock_beside(128, -21, 6.5),
  rock_beside(187, 31, 5),
  rock_beside(246, 17, 4.5),
  rock_beside(305, -30, 7),
  rock_beside(372, 24, 6),
  rock_beside(436, -17, 4.5),
  rock_beside(497, 29, 6.5),
  rock_beside(556, -23, 5.5),
]

fn rock_beside(x: F32, south: F32, radius: F32) -> Rock {
  Rock { at: road_at(x) + vec2(0, south), radius }
}

pub fn paces(millimeters: Int) -> F32 { F32(millimeters) / F32(day.mile) * causeway_length }

// The middle of the road, this far east.
pub fn road_at(x: F32) -> Vec2 { vec2(x, sin(x / 68) * 10 + sin(x / 29) * 2) }

// The direction in which the road runs toward the island.
pub fn road_heading(x: F32) -> Vec2 { (road_at(x + 1) - road_at(x - 1)).normalize_or_zero() }

// How far a place is to the south of the road's middle.
pub fn off_road(at: Vec2) -> F32 { at.y - road_at(at.x).y }

// How far a place is from the middle of the road, which ends in a loop round the village green.
pub fn from_road(at: Vec2) -> F32 {
  end = road_at(island.x + 18)
  straight = vec2(max(at.x - end.x, 0), off_road(at)).length()
  min(straight, ((at - end - vec2(12, 0)).length() - 12).abs())
}

// Roughly how far a place is from the sea, not counting the causeway. It's negative offshore.
pub fn inland(at: Vec2) -> F32 {
  mainland = 16 - at.x - smoothstep(10, 110, at.y.abs()) * 34 + sin(at.y / 37) * 9
  isle = 80 - ((at - island) * vec2(1, 1.15)).length()
  max(mainland, isle) + (noise(at / 31) - 0.5) * 20 + (noise(at / 9) - 0.5) * 5
}

// The same, with the causeway's banks as part of the shore.
pub fn ashore(at: Vec2) -> F32 {
  bank = road_half_width + 2.6 - from_road(at)
  max(inland(at), bank)
}
