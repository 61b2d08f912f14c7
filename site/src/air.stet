// The last pass, which lights the whole scene and adds what hangs in the air above it.
import graphics { Fragment }
import shading { Rgb, Vec2, direction, exp, noise, rgb, smoothstep, vec2, white }
import ./coast
import ./paint { mottle, seen_facing }
import ./sheet { Bulk }
import ./sky { Sky }
import ./van { Van }

const lamplight = rgb(1, 0.8, 0.45)

pub fn seen_through(scene: Rgb, pixel: Fragment, sky: Sky, van: Van, bulk: Bulk) -> Rgb {
  at = pixel.position_2d()
  lamps = lamplight * (headlights(at, van) + lighthouse_beam(at, sky.time)) * sky.darkness()
  vignette = 1.04 - (pixel.uv - 0.5).length_squared() * 0.4
  (scene.mix(white, steam(at, sky, bulk)) * (sky.light_at(at) + lamps * 2.5) + lamps * 0.1)
    * vignette
}

// Steam drifts north-east off the hot loaf.
fn steam(at: Vec2, sky: Sky, bulk: Bulk) -> F32 {
  heat = sky.doneness(at) * smoothstep(0.1, 0, sky.afternoon)
  if heat == 0 { return 0 }

  curl = vec2(noise(at / 17 + sky.time * 0.15), noise(at / 17 - sky.time * 0.12 + 9)) - 0.5
  wisps = mottle((at + curl * 22 + vec2(-2, 4) * sky.time) / vec2(11, 26))
  smoothstep(0.5, 0.9, wisps) * bulk.at(at + curl * 14 + vec2(-7, 22)) * heat * 0.2
}

fn headlights(at: Vec2, van: Van) -> F32 {
  ahead = seen_facing(at - van.at, van.heading) - vec2(5.6, 0)
  spread = smoothstep(2.6 + max(ahead.x, 0) * 0.36, 0.8, ahead.y.abs())
  beam = spread * smoothstep(-0.5, 1, ahead.x) * smoothstep(55, 0, ahead.x)
  beam + exp(-ahead.length() / 9) * 0.2
}

fn lighthouse_beam(at: Vec2, time: F32) -> F32 {
  ahead = seen_facing(at - coast.lighthouse, direction(time * 0.8)).abs()
  beam = smoothstep(1.5 + ahead.x * 0.11, 0, ahead.y) * exp(-ahead.x / 220)
  beam * 0.6 + exp(-ahead.length() / 6)
}
