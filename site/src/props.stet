// What stands about the map, and where.
import math { tau }
import shading { Quad, Vec2, direction, noise, random, vec2 }
import ./coast { island, road_at }

pub type Kind = post | rock | boat | islander | sheep | house | lighthouse | tree

// `size` is about half its length in paces, and `luck` is its own number from 0 to 1.
pub data Prop { kind: Kind, at: Vec2, size: F32, heading: Vec2 = vec2(1, 0), luck: F32 = 0 }

pub fn Prop.quad(self) -> Quad { Quad.square(@at, @size * 1.5 + 4) }

const post_spacing: F32 = 10

// Marker posts stand on each side of the causeway by turns.
pub const posts = List.filled_by(59, k => {
  side = F32(k % 2) * 2 - 1
  at = road_at(30 + F32(k) * post_spacing) + vec2(0, side * 11.5)
  Prop { kind: :post, at, size: 1.15, luck: F32(k % 2) }
})

pub const rocks = coast.rocks.map(rock => Prop { kind: :rock, at: rock.at, size: rock.radius })

pub const boats = List.filled_by(8, k => {
  at = vec2(100 + F32(k) * 68 + random(k) * 14, (44 + random(k + 9) * 6) * (F32(k % 2) * 2 - 1))
  heading = direction(random(k + 20) * tau)
  Prop { kind: :boat, at, size: 5, heading, luck: F32(k % 3) * 0.4 }
})

pub const on_land = settle()

fn settle() -> List<Prop> {
  var placed: List<Prop> = [Prop { kind: :lighthouse, at: coast.lighthouse, size: 5.5 }]
  for k in 0..8 { placed.push(roadside(:house, 656 + F32(k) * 8.5, 17, 6, k)) }
  for k in 0..7 {
    placed.push(roadside(:house, -128 + F32(k) * 13, 16, 7, k + 50))
  }

  for k in 0..26 {
    placed.push(roadside(:islander, 640 + F32(k) * 2, 7.5, 1, k + 100))
  }

  // Trees and sheep go wherever there's room for them.
  for k in 0..1100 {
    middle = if k % 3 == 0 { island } else { vec2(-70, 0) }
    spread = if k % 3 == 0 { vec2(160, 140) } else { vec2(170, 560) }
    at = middle + (vec2(random(k * 3), random(k * 3 + 1)) - 0.5) * spread
    luck = random(k * 3 + 2)
    if not has_room(placed, at) { continue }
    if noise(at / 30) > 0.58 {
      placed.push(Prop { kind: :tree, at, size: 3.2 + luck * 2.4, luck })
    } else if noise(at / 30) < 0.3 {
      placed.push(Prop { kind: :sheep, at, size: 1, heading: direction(luck * tau), luck })
    }
  }

  placed
}

// Odd seeds stand to the south of the road, and even ones to the north.
fn roadside(kind: Kind, x: F32, setback: F32, size: F32, seed: Int) -> Prop {
  luck = random(seed)
  at = road_at(x) + vec2(0, (setback + random(seed + 500) * 3) * (F32(seed % 2) * 2 - 1))
  Prop { kind, at, size: size + luck, heading: -coast.road_heading(x), luck }
}

fn has_room(placed: [Prop], at: Vec2) -> Bool {
  coast.inland(at) > 13
    and coast.from_road(at) > 11
    and placed.all(prop => (prop.at - at).length() > prop.size * 1.3 + 2)
}
