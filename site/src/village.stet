// How the islanders and their things look. Each is given a place that's measured from its middle.
import shading { Rgb, Rgba, Vec2, direction, fract, noise, sin, smoothstep, srgb, vec2 }
import ./paint { Shot, box, coat, oval, pebble_at, seen_facing, shadow, sunward }
import ./props { Prop }

const whitewash = srgb(0xf4f0e4)
const pantile = srgb(0xc4603a)
const slate = srgb(0x5f6c80)
const foliage = srgb(0x3a7238)
const new_leaf = srgb(0x86b048)
const timber = srgb(0xb08650)
const soot = srgb(0x2a2624)
const red = srgb(0xd4402e)
const blue = srgb(0x2c62b4)
const yellow = srgb(0xf2c230)

fn bright_color(luck: F32) -> Rgb {
  if luck < 0.33 { red } else if luck < 0.66 { blue } else { yellow }
}

pub fn house(prop: Prop, place: Vec2, shot: Shot) -> Rgba {
  (at, sun) = (seen_facing(place, prop.heading), seen_facing(sunward, prop.heading))
  half_size = vec2(prop.size, prop.size * 0.62)
  tiles = 0.8 + fract(at.y.abs() * 1.1) * 0.2 + noise(at * 1.3 + prop.at) * 0.2
  roof = (if prop.luck < 0.6 { pantile } else { slate }) * (1 + at.y.sign() * sun.y * 0.45) * tiles
  chimney = at - vec2(prop.size * 0.65, 0)

  var color = shadow(box(at + sun * 1.8, half_size + 0.6, 0.5), 0.6)
  coat(edit color, whitewash, shot.cover(box(at, half_size + vec2(0.4, -0.1), 0)))
  coat(edit color, roof, shot.cover(box(at, half_size, 0)))
  coat(edit color, roof * 1.5, shot.cover(box(at, vec2(prop.size, 0.2), 0)))
  coat(edit color, roof * 0.5, shot.cover(box(chimney + sun * 0.7, vec2(0.8, 1), 0.2)))
  coat(edit color, whitewash, shot.cover(box(chimney, vec2(0.7, 0.9), 0.1)))
  coat(edit color, soot, shot.cover(chimney.length() - 0.4))
  color
}

// The tower is so tall that a little of its side shows. Its place is that of its lamp.
pub fn lighthouse(prop: Prop, at: Vec2, shot: Shot) -> Rgba {
  foot = vec2(-2, 6.5)
  var color = shadow((at - foot + sunward * 1.3).length() - 4, 0.6)
  for story in 0..10 {
    from_middle = at - foot * (1 - F32(story) / 10)
    radius = prop.size * (0.75 - F32(story) * 0.025)
    band = (if story % 4 < 2 { whitewash } else { red }) * (0.75 + from_middle.x * 0.09)
    coat(edit color, band, shot.cover(from_middle.length() - radius))
  }

  coat(edit color, soot, shot.cover(at.length() - 2.7))
  coat(edit color, yellow * 1.3, shot.cover(at.length() - 1.9))
  coat(edit color, red * (1 + at.x * 0.3), shot.cover((at + foot * 0.1).length() - 1.7))
  color
}

pub fn tree(prop: Prop, place: Vec2, shot: Shot) -> Rgba {
  at = place + vec2(sin(shot.time * 1.3 + prop.luck * 9) * 0.15, 0)
  bough = pebble_at((prop.at + at) / 2.2)
  outline = at.length() - prop.size + bough.offset.length() * 1.6 - 0.6
  sunlit = (at / prop.size * 0.45 + bough.offset * 0.6).dot(sunward)
  leaves = foliage.mix(new_leaf, smoothstep(-0.1, 0.8, sunlit) + prop.luck * 0.2)

  var color = shadow((at + sunward * 2).length() - prop.size, 0.9)
  coat(edit color, leaves * (0.9 + sunlit * 0.7), shot.cover(outline))
  color
}

pub fn sheep(prop: Prop, place: Vec2, shot: Shot) -> Rgba {
  heading = prop.heading.rotate(direction(sin(shot.time * 0.2 + prop.luck * 40)))
  at = seen_facing(place, heading)
  var color = shadow((place + sunward * 0.6).length() - 1, 0.4)
  coat(edit color, soot, shot.cover(oval(at - vec2(1.3, 0), vec2(0.55, 0.38))))
  coat(edit color, whitewash * (0.75 + noise(at * 3) * 0.25), shot.cover(oval(at, vec2(1.25, 0.9))))
  color
}

// A boat swings at its mooring, with someone in it to watch the dough go by.
pub fn boat(prop: Prop, place: Vec2, shot: Shot) -> Rgba {
  heading = prop.heading.rotate(direction(sin(shot.time * 0.5 + prop.luck * 40) * 0.2))
  at = seen_facing(place, heading)
  is_thwart = (at.x.abs() - 1.4).abs() < 0.35
  planks = timber * (if is_thwart { 1.2 } else { 0.5 + fract(at.y * 2) * 0.15 })

  var color = shadow(hull(seen_facing(place + sunward * 0.9, heading)), 0.5)
  coat(edit color, bright_color(prop.luck), shot.cover(hull(at)))
  coat(edit color, whitewash, shot.cover(hull(at) + 0.3))
  coat(edit color, planks, shot.cover(hull(at) + 0.5))
  paint_person(edit color, (at + vec2(1.4, 0)) * 1.15, fract(prop.luck + 0.4), shot)
  color
}

fn hull(at: Vec2) -> F32 { max(vec2(at.x, at.y.abs() + 5).length() - 7, -at.x - 3.5) }

pub fn islander(prop: Prop, place: Vec2, shot: Shot) -> Rgba {
  var color = shadow((place + sunward).length() - 0.9, 0.4)
  paint_person(edit color, seen_facing(place, prop.heading), prop.luck, shot)
  color
}

// Everybody waves.
fn paint_person(edit color: Rgba, at: Vec2, luck: F32, shot: Shot) {
  arm = seen_facing(at - vec2(0, 0.8), direction(0.6 + sin(shot.time * 6 + luck * 50) * 0.6))
  jersey = min(oval(at, vec2(0.58, 1.05)), box(arm - vec2(0.5, 0), vec2(0.7, 0.24), 0.2))
  coat(edit color, bright_color(luck), shot.cover(jersey))
  coat(edit color, timber * 1.6, shot.cover((arm - vec2(1.3, 0)).length() - 0.25))
  coat(edit color, soot.mix(timber, fract(luck * 17)), shot.cover(at.length() - 0.48))
}
