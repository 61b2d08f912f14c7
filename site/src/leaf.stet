// How a cut looks: a torn, curling lip around a leaf of veins and bubbles.
import gpu
import graphics { Fragment, Frame, Output, PipelineOptions, Texture }
import shading { Camera2d, Vec2, exp, noise, rgba, sin, smoothstep, transparent, vec2 }
import ./paint { pebble_at }
import ./strand { Link }

// How far the lip reaches outside the leaf.
const margin: F32 = 3

// Finds the leaf that each pixel is deepest inside, and the pixel's place on it.
pub fn survey(edit frame: Frame, links: [Link], view: Camera2d) -> Texture {
  frame.render_to_texture(
    frame.width,
    frame.height,
    transparent,
    format: :rgba32_float,
    (edit pass) => {
      pass.draw_indexed(
        gpu.Buffer.of([0, 1, 2, 2, 1, 3]),
        links.size,
        PipelineOptions { cull: :neither, smooth_edges: false },
        (corner, k) => {
          at = corner_of(links[k], corner)
          (view.project(at), at)
        },
        (_, at, k) => place_on(links[k], at),
      )
    },
  )
}

fn corner_of(link: Link, corner: Size) -> Vec2 {
  reach = max(link.from.half_width, link.to.half_width) + margin
  quad = shading.Quad.stroke(link.from.at, link.to.at, reach)
  quad.center + quad.across * (F32(corner & 1) * 2 - 1) + quad.down * (F32(corner & 2) - 1)
}

// Each link has the wedge between the lines that cross its two knots, so the wedges meet exactly.
// The first and the last go on past their tips, which rounds the ends of a drawing.
fn place_on(link: Link, at: Vec2) -> Output? {
  past = (at - link.from.at).dot(link.from.heading)
  short = (link.to.at - at).dot(link.to.heading)
  if past < -0.01 and link.from.along > -0.999 { return none }
  if short < -0.01 and link.to.along < 0.999 { return none }

  knot = link.from + (link.to - link.from) * shading.saturate(past / max(past + short, 0.0001))
  inside = knot.half_width - (at - knot.at).length()
  if inside < -margin { return none }
  Output {
    color: rgba(inside + margin, knot.along, knot.heading.cross(at - knot.at), knot.half_width),
    depth: 0.5 - inside / 100,
  }
}

// `lift` is added to the dough's height. The rest run from 0 to 1: `crumb` is 1 inside the leaf,
// `lip` along its edge, and `hole` in a burst bubble or between two veins.
pub data Leaf { lift: F32 = 0, crumb: F32 = 0, lip: F32 = 0, hole: F32 = 0 }

pub fn Leaf.at(pixel: Fragment, leaves: Texture, grain: Vec2) -> Leaf {
  found = leaves.load(pixel.column(), pixel.row())
  if found.r <= 0 { return Leaf {} }

  (along, half_width) = (found.g, found.a)
  across = found.b / max(half_width, 0.05)
  size = smoothstep(0, 5, half_width)
  slant = along - across.abs() * (1 - along * along) * 0.3
  fibers = noise(vec2(slant * 55, across * 1.5))
  inside = found.r - margin + (fibers - 0.5) * size * 0.6

  crumb = smoothstep(-0.12, 0.12, inside) * smoothstep(0, 0.1, half_width)
  lip = exp(-inside * inside * 0.6) * (1 - crumb) * smoothstep(0, 1.2, half_width)
  trough = smoothstep(-0.2, 0.5, inside) * min(half_width * 1.5, 1.3)
  side_veins = smoothstep(0.55, 1, sin(slant * 21 + noise(grain / 3) * 1.5))
  veins = max(side_veins, exp(-found.b * found.b * 3)) * size
  foam = vec2(along * 10, across * (1 - along * along) * 4) + grain / 30
  holes = max(bubbles(foam), bubbles(foam * 2.7 + 9) * 0.4) * (1 - veins * 0.8) * size
  filling = smoothstep(0, 8, inside) * 1.5 + veins * 0.3 + fibers * size * 0.05 - holes * 0.45
  Leaf {
    lift: lip * 0.7 - trough + filling * crumb,
    crumb,
    lip,
    hole: holes * 0.75 + (1 - veins) * 0.15,
  }
}

fn bubbles(at: Vec2) -> F32 {
  bubble = pebble_at(at)
  radius = 0.12 + bubble.luck * 0.4
  smoothstep(radius, radius * 0.55, bubble.offset.length()) * smoothstep(0.02, 0.16, bubble.rim)
}
