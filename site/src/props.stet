// What stands about the map, and where.
import shading { Quad, Vec2, vec2 }
import ./coast { road_at }

pub type Kind = post | rock

// `size` is about half its length in paces, and `luck` is its own number from 0 to 1.
pub data Prop { kind: Kind, at: Vec2, size: F32, heading: Vec2 = vec2(1, 0), luck: F32 = 0 }

pub fn Prop.quad(self) -> Quad { Quad.square(@at, @size * 1.5 + 4) }

const post_spacing: F32 = 10

// Marker posts stand on each side of the causeway by turns.
pub const posts = List.filled_by(59, k => {
  side = F32(k % 2) * 2 - 1
  at = road_at(30 + F32(k) * post_spacing) + vec2(0, side * 11.5)
  Prop { kind: :post, at, size: 1.15, luck: F32(k % 2) }
})

pub const rocks = coast.rocks.map(rock => Prop { kind: :rock, at: rock.at, size: rock.radius })
