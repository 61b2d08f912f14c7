// Lights the dough's surface, and sets it in the sea with a shadow and a fringe of foam.
import graphics { Fragment }
import shading { Rgb, Rgba, Vec2, Vec3, direction, rgb, saturate, smoothstep, vec2, vec3 }
import ./coast
import ./crust { Surface }
import ./ground
import ./paint { Shot, coat, golden_angle, sunward }

const to_sun = Vec3.of(sunward * 0.72, 0.69)
const halfway_to_sun = (to_sun + vec3(0, 0, 1)).normalize_or_zero()

pub fn color_at(pixel: Fragment, surface: Surface, shot: Shot) -> Rgba {
  at = pixel.position_2d()
  inside = surface.relief.load(pixel.column(), pixel.row()).g
  shade = cast_shadow(pixel, surface, shot)
  var color = shading.transparent
  if -2.6 < inside < 1 {
    afloat = smoothstep(0, -1, coast.ashore(at)) * smoothstep(-2.6, -1, inside)
    coat(edit color, ground.foam, ground.surf(at, -inside, shot.time) * afloat)
  }

  coat(edit color, rgb(0, 0.012, 0.025), max(shade * 0.55, smoothstep(-0.8, 0.2, inside) * 0.35))
  if inside > -shot.pixel {
    coat(edit color, lit(pixel, surface, shade, shot), shot.cover(-inside))
  }

  color
}

fn lit(pixel: Fragment, surface: Surface, shade: F32, shot: Shot) -> Rgb {
  normal = normal_at(pixel, surface, shot)
  own = surface.color.load(pixel.column(), pixel.row()).rgb()
  relief = surface.relief.load(pixel.column(), pixel.row())
  (gloss, doneness) = (relief.b, relief.a)

  // Light soaks into raw dough, so it wraps round the sides and leaves the hollows warm.
  facing = 0.75 + (normal.dot(to_sun) - to_sun.z) * (0.8 + doneness * 0.55)
  direct = max(facing, -0.15) * (1 - shade * 0.35)
  openness = rgb(1, 1, 1).mix(rgb(0.62, 0.44, 0.24), hollowness(pixel, surface, shot))
  from_sea = rgb(0, 0.06, 0.05) * (1 - normal.z).powi(2)
  light = (rgb(0.46, 0.36, 0.24) + rgb(0.6, 0.72, 0.86) * direct + from_sea) * openness
  shine = saturate(normal.dot(halfway_to_sun)).powi(48) * gloss * (1 - shade)
  own * light + rgb(0.46, 0.35, 0.17) * shine
}

// The dough's height, this many paces from a pixel.
fn height_near(pixel: Fragment, offset: Vec2, surface: Surface, shot: Shot) -> F32 {
  at = vec2(pixel.x, pixel.y) + offset / shot.pixel
  surface.relief.load(at.x.to_int_clamped(0, 16384), at.y.to_int_clamped(0, 16384)).r
}

fn normal_at(pixel: Fragment, surface: Surface, shot: Shot) -> Vec3 {
  (east, south) = (vec2(shot.pixel, 0), vec2(0, shot.pixel))
  vec3(
    height_near(pixel, -east, surface, shot) - height_near(pixel, east, surface, shot),
    height_near(pixel, -south, surface, shot) - height_near(pixel, south, surface, shot),
    2 * shot.pixel,
  ).normalize_or_zero()
}

fn cast_shadow(pixel: Fragment, surface: Surface, shot: Shot) -> F32 {
  here = height_near(pixel, Vec2.zero(), surface, shot)
  var shade: F32 = 0
  for k in 1..=8 {
    distance = F32(k) * 0.9
    above = height_near(pixel, sunward * distance, surface, shot) - here
    shade += smoothstep(0.5, 1.5, above / distance)
  }

  saturate(shade / 2.5)
}

// How far the dough around a pixel rises above it on both sides, from 0 to 1.
fn hollowness(pixel: Fragment, surface: Surface, shot: Shot) -> F32 {
  here = height_near(pixel, Vec2.zero(), surface, shot)
  var sum: F32 = 0
  for k in 1..=7 {
    distance = 0.2 + F32(k * k) * 0.09
    offset = direction(F32(k) * golden_angle) * distance
    around = height_near(pixel, offset, surface, shot) + height_near(pixel, -offset, surface, shot)
    sum += saturate((around / 2 - here) / distance)
  }

  saturate(sum * 0.5)
}
