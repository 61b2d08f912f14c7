// How the rocks and the marker posts look. Each is given a place that's measured from its middle.
import math { tau }
import shading { Rgba, Vec2, direction, saturate, smoothstep, srgb, vec2 }
import ./ground { foam, surf }
import ./paint { Shot, coat, mottle, pebble_at, random_pair, shadow, sunward }
import ./props { Prop }

const granite = srgb(0x8e8a84)
const lichen = srgb(0xb0a85a)
const wrack = srgb(0x2c3a26)
const port_red = srgb(0xdc3426)
const tar = srgb(0x23262e)

pub fn post(prop: Prop, at: Vec2, shot: Shot) -> Rgba {
  down_shadow = saturate(at.dot(sunward) / -4) * 4
  var color = shadow((at + sunward * down_shadow).length() - prop.size * 0.8, 0.3)
  rounding = 0.85 + at.dot(sunward) * 0.25
  coat(edit color, foam * rounding, shot.cover(at.length() - prop.size))
  coat(
    edit color,
    port_red.mix(tar, prop.luck) * rounding,
    shot.cover(at.length() - prop.size * 0.68),
  )
  color
}

pub fn rock(prop: Prop, at: Vec2, shot: Shot) -> Rgba {
  height = crag(prop, at)
  facing_sun = (height - crag(prop, at + sunward * 0.15)) / 0.15
  stains = mottle((prop.at + at) / 1.1)
  stone = wrack
    .mix(granite, smoothstep(0.2, 1.8, height + stains))
    .mix(lichen, smoothstep(0.6, 0.8, stains + height * 0.03) * 0.7)

  var color = shadow(-crag(prop, at + sunward * 1.4), 1)
  coat(edit color, stone * max(0.7 + facing_sun * 0.38 + stains * 0.3, 0.22), shot.cover(-height))
  color
}

// A rock's height, which is negative outside it. It's a pyramid of uneven faces, with chips in it.
fn crag(prop: Prop, at: Vec2) -> F32 {
  var height = prop.size * 0.6
  for face in 0..7 {
    luck = random_pair(vec2(prop.at.x, F32(face)))
    outward = direction((F32(face) + luck.x * 0.7) * tau / 7)
    height = min(height, prop.size * (0.85 + luck.y * 0.3) - at.dot(outward))
  }

  height + 0.6 - pebble_at((prop.at + at) / 3.5).offset.length() * 1.5
}

// This is drawn on the water, before the dough.
pub fn wash(prop: Prop, at: Vec2, shot: Shot) -> Rgba {
  offshore = at.length() - prop.size
  strength: F32 = if prop.kind == :rock { 1 } else { 0.4 }
  foam.opaque() * surf(prop.at + at, offshore, shot.time) * smoothstep(4, 2.5, offshore) * strength
}
