// How a gull looks from above, in the air or pecking.
import shading { Quad, Rgba, Vec2, mix, sin, smoothstep, srgb, transparent, vec2 }
import ./gulls { Gull }
import ./paint { Shot, coat, oval, seen_facing, shadow, sunward }

const white = srgb(0xfafcff)
const gray = srgb(0x94a2b4)
const wing_tip = srgb(0x22242c)
const beak = srgb(0xf5b81e)

fn size(gull: Gull) -> F32 { 0.85 + gull.height * gull.luck * 0.4 }

fn shadow_place(gull: Gull) -> Vec2 {
  gull.at - sunward * (0.45 + gull.height * (4 + gull.luck * 5))
}

pub fn quad(gull: Gull) -> Quad { Quad.square(gull.at, size(gull) * 2.5) }

pub fn shadow_quad(gull: Gull) -> Quad { Quad.square(shadow_place(gull), 2.6) }

pub fn shadow_at(gull: Gull, place: Vec2, shot: Shot) -> Rgba {
  at = seen_facing(place - shadow_place(gull), gull.heading)
  outline = min(oval(at, vec2(1, 0.36)), wings(gull, at, span(gull, shot.time)))
  shadow(outline, 0.15 + gull.height * 0.3) * (1 - gull.height * 0.4) * (1 - gull.haze)
}

pub fn color_at(gull: Gull, place: Vec2, shot: Shot) -> Rgba {
  at = seen_facing(place - gull.at, gull.heading) / size(gull)
  peck = max(sin(shot.time * 11 + gull.luck * 90), 0) * (1 - gull.height) * 0.25
  head = at - vec2(0.68 + peck, 0)
  reach = span(gull, shot.time)
  tips = max(smoothstep(0.8, 0.88, at.y.abs() / max(reach, 1)), smoothstep(-0.62, -0.72, at.x))

  var color = transparent
  coat(edit color, beak, shot.cover(oval(head - vec2(0.3, 0), vec2(0.26, 0.09))))
  coat(edit color, white * 0.85, shot.cover(oval(at + vec2(0.1, 0), vec2(0.9, 0.36))))
  coat(
    edit color,
    gray.mix(white, gull.height * 0.45).mix(wing_tip, tips),
    shot.cover(wings(gull, at, reach)),
  )
  coat(edit color, white, shot.cover(head.length() - 0.25))
  color * (1 - gull.haze)
}

// How far each wing reaches. A flapping wing looks shorter at the top and bottom of its stroke.
fn span(gull: Gull, time: F32) -> F32 {
  mix(
    0.3,
    1.9 + sin(time * (8 + gull.luck * 3) + gull.luck * 70) * 0.4,
    smoothstep(0.03, 0.2, gull.height),
  )
}

fn wings(gull: Gull, at: Vec2, reach: F32) -> F32 {
  if gull.height < 0.06 { return oval(at + vec2(0.3, 0), vec2(0.72, 0.27)) }

  // Each wing runs forward to its wrist, and sweeps back from there to a point.
  out = at.y.abs() / reach
  middle = 0.1 + min(out * 0.55, 0.7 - out * 1.05)
  max((at.x - middle).abs() - 0.26 * (1 - out.powi(3)), at.y.abs() - reach)
}
