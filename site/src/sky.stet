// The weather, which follows the day: cloud for the crossing, sun for the baking, a sunset for the
// gulls and night for the drive home.
import shading { Rgb, Vec2, mix, rgb, smoothstep, vec2 }
import ./coast { causeway_length }
import ./day { Day }
import ./flow { west_bound }
import ./paint { mottle }

const overcast = rgb(0.93, 0.97, 1.02)
const sunlight = rgb(1.27, 1.21, 1.04)
const sunset = rgb(1.35, 0.72, 0.55)
const moonlight = rgb(0.1, 0.17, 0.42)

// Dough takes this many paces to brown, behind the edge of the sunshine.
const browning_length: F32 = 130

// `clearing` goes from 0 to 1 as the sunshine spreads from the island to the mainland. So does
// `afternoon` as the loaf is eaten, and then `night` as the van drives home.
pub data Sky { clearing: F32, afternoon: F32, night: F32, time: F32 }

pub fn Sky.of(today: Day, time: F32) -> Sky {
  Sky {
    clearing: F32(today.baked + today.eaten) / day.mile,
    afternoon: F32(today.eaten) / day.mile,
    night: F32(today.spilled() + day.van_lead - today.van) / day.mile,
    time,
  }
}

fn Sky.edge(self) -> F32 {
  mix(causeway_length + 5, west_bound - browning_length, @clearing)
}

// This goes from 0 where the dough is raw to 1 where it's baked.
pub fn Sky.doneness(self, at: Vec2) -> F32 { smoothstep(0, browning_length, at.x - @edge()) }

pub fn Sky.darkness(self) -> F32 { smoothstep(0, 0.18, @night) * smoothstep(1, 0.75, @night) }

pub fn Sky.light_at(self, at: Vec2) -> Rgb {
  cloud = mottle(at / 90 + vec2(0.03, 0.01) * @time)
  beyond_edge = smoothstep(-45, 0, at.x - @edge() + (cloud - 0.5) * 90)
  sunshine = max(beyond_edge * smoothstep(0, 0.08, @clearing), smoothstep(0.8, 1, @clearing))

  // The cloud looks darker once there's sunshine beside it.
  morning = overcast * (1.06 - cloud * 0.16)
  gloom = morning * (1 - smoothstep(0, 0.15, @clearing) * 0.3)
  daylight = gloom.mix(sunlight, sunshine).mix(sunset, smoothstep(0.6, 1, @afternoon))
  (if @night < 0.5 { daylight } else { morning }).mix(moonlight, @darkness())
}
