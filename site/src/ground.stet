// The colors of the sea, the land and the road, which everything else is drawn over.
import shading { Rgb, Vec2, exp, fract, noise, sin, smoothstep, srgb, vec2 }
import ./coast { road_half_width }
import ./paint { Shot, mottle, pebble_at, sunward }

const deep_water = srgb(0x0c5550)
const open_water = srgb(0x1a8570)
const shallow_water = srgb(0x6cc3a0)
const seaweed = srgb(0x1b5a40)
pub const foam = srgb(0xe4f5ec)
const sand = srgb(0xdcc896)
const grass = srgb(0x5c8c40)
const hay = srgb(0xa3b455)
const hedge = srgb(0x2f5a30)
const stone = srgb(0x8c8b82)
const tarmac = srgb(0x5a5e66)

pub fn color_at(at: Vec2, shot: Shot) -> Rgb {
  inland = coast.inland(at)
  var color = sand
  if inland > 0 { color = land(at, inland) }
  if inland < 1 { color = color.mix(sea(at, shot), smoothstep(1, 0, inland)) }
  if coast.from_road(at) < road_half_width + 5 { color = paved(color, at, inland, shot) }

  color
}

fn sea(at: Vec2, shot: Shot) -> Rgb {
  offshore = max(-coast.ashore(at), 0)
  drift = vec2(0.11, 0.07) * shot.time

  // The sea bed is seen through the waves, so it wavers.
  bed = at + vec2(noise(at / 6 + drift * 2), noise(at / 6 - drift * 2 + 40)) * 2.2
  shallowness = exp(-offshore / (7 + mottle(bed / 55) * 34))
  weed = smoothstep(0.55, 0.68, mottle(bed / 11 + 9)) * smoothstep(0.05, 0.4, shallowness)
  water = deep_water
    .mix(open_water, smoothstep(0, 0.45, shallowness + noise(at / 90) * 0.16))
    .mix(shallow_water, smoothstep(0.35, 1.1, shallowness))
    .mix(seaweed, weed * 0.4)

  // Fine detail would only shimmer from far away.
  closeness = smoothstep(0.9, 0.2, shot.pixel)
  swell = sin(at.dot(vec2(0.12, 0.3)) + noise(at / 26) * 7 - shot.time * 0.9)
  light = 1 + swell * 0.06 + caustics(bed, drift) * (0.08 + shallowness * 0.4) * closeness
  whitecap = smoothstep(0.975, 1, swell) * smoothstep(0.66, 0.8, mottle(bed / 8 - drift))
  (water * light).mix(foam, max(surf(at, offshore, shot.time), whitecap * 0.15))
}

// The net of bright lines into which waves focus the light.
fn caustics(at: Vec2, drift: Vec2) -> F32 {
  bent = at + vec2(sin(at.y * 0.9 + drift.x * 9), sin(at.x * 0.7 + drift.y * 9)) * 0.6
  smoothstep(0.22, 0, pebble_at(bent / vec2(6.5, 4.5) + drift).rim) * noise(at / 13 - drift).powi(2)
}

// How much foam there is, this far out from anything that the sea laps against.
pub fn surf(at: Vec2, offshore: F32, time: F32) -> F32 {
  froth = mottle(at / 2.2 + time * 0.12)
  rings = smoothstep(0.72, 1, sin(offshore * 1.9 + time * 1.3 + noise(at / 8) * 7))
  edge = smoothstep(0.35, 0, offshore - froth * 1.5 + 0.2)
  max(edge * 0.75, rings * smoothstep(5.5, 0.5, offshore) * smoothstep(0.3, 0.6, froth) * 0.55)
}

fn land(at: Vec2, inland: F32) -> Rgb {
  rough = mottle(at / 2.5)
  beach = sand * (0.62 + smoothstep(0.5, 3.5, inland) * 0.3 + rough * 0.14)
  field = pebble_at(at / 44 + noise(at / 30) * 0.2)
  furrows = sin(at.dot(vec2(field.luck, 1 - field.luck)) * 3) * smoothstep(0.6, 0.7, field.luck)
  farmed = smoothstep(14, 20, min(inland, -at.x)) * smoothstep(26, 30, coast.from_road(at))
  pasture = grass
    .mix(hay, field.luck * farmed * 0.8 + noise(at / 12) * 0.3)
    .mix(hedge, smoothstep(0.01, 0, field.rim - rough * 0.09) * farmed)
  green = pasture * (0.82 + rough * 0.3 + furrows * farmed * 0.05)
  beach.mix(green, smoothstep(9.4, 10, inland + rough * 5))
}

// Lays the road over a color, with banks of boulders where it crosses the sea.
fn paved(under: Rgb, at: Vec2, inland: F32, shot: Shot) -> Rgb {
  aside = coast.from_road(at)
  boulder = pebble_at(at / 1.9)
  boulder_aside = coast.from_road(at - boulder.offset * 1.9)
  var color = under
  if boulder_aside < road_half_width + 2.5 - max(inland - 3, 0) * 0.5 {
    rounding = 0.45 + smoothstep(0, 0.3, boulder.rim) * (0.4 + boulder.offset.dot(sunward) * 0.6)
    color = stone.mix(seaweed, smoothstep(6.5, 10.5, aside)) * (rounding + boulder.luck * 0.25)
  }

  joint = smoothstep(0, 0.07, (fract(at.x / 3) - 0.5).abs())
  color = color.mix(stone * (0.9 + joint * 0.6), shot.cover(aside - road_half_width))

  ruts = smoothstep(1.1, 0, (aside - 2.6).abs())
  surface = tarmac * (0.8 + mottle(at / 5) * 0.35 + noise(at * 3) * 0.1 - ruts * 0.1)
  dash = shot.cover(max(aside - 0.2, ((fract(at.x / 9) - 0.5).abs() - 0.22) * 9))
  color.mix(surface.mix(foam, dash * 0.7), shot.cover(aside - road_half_width + 0.8))
}
