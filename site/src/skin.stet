// The color of the dough, raw and baked.
import shading { Rgb, Vec2, mix, noise, smoothstep, srgb, vec2 }
import ./leaf { Leaf }
import ./paint { Shot, mottle, pebble_at }

const raw = srgb(0xf4e3bc)
const raw_crumb = srgb(0xfff5d6)
const raw_hole = srgb(0xdcb46c)
const flour = srgb(0xfffdf2)
const straw = srgb(0xeccd88)
const gold = srgb(0xd39a3e)
const chestnut = srgb(0x96521a)
const burnt = srgb(0x58260e)

// `exposure` is about 0 in a crease, where the sun hardly reaches, and nearer 1 on a crest.
pub data Skin { grain: Vec2, exposure: F32, scar: Leaf, doneness: F32, from_bite: F32 }

// `lift` is added to the dough's height.
pub data Finish { color: Rgb, gloss: F32, lift: F32 = 0 }

// The gulls pick off the crust first, so there's white crumb around each bite.
pub fn Skin.finish(self, shot: Shot) -> Finish {
  whole = @uneaten(shot)
  if @from_bite > 4 { return whole }

  (bare, fluff) = (shot.cover(@from_bite - 3.2), mottle(@grain * 1.1))
  Finish {
    color: whole.color.mix(straw.mix(flour, fluff + 0.2), bare),
    gloss: whole.gloss * (1 - bare),
    lift: mix(whole.lift, fluff - 1, bare),
  }
}

fn Skin.uneaten(self, shot: Shot) -> Finish {
  dusting = smoothstep(0.5, 0.85, mottle(@grain / 10) + noise(@grain * 3.3) * 0.14)
  color = raw.mix(flour, dusting * 0.75).mix(raw_crumb.mix(raw_hole, @scar.hole), @scar.crumb)
  gloss = mix(0.25, 0.6, @doneness) * (1 - dusting)
  if @doneness == 0 { return Finish { color, gloss } }

  crack = crackle(@grain) * (1 - @scar.crumb) * smoothstep(0.7, 0.25, shot.pixel)
  streaks = mottle(@grain / vec2(16, 5) + 50) - 0.5
  outside = @exposure + streaks * 0.55 + @scar.lip * 0.38 - crack * 0.2
  browning = mix(outside, 0.08 + @scar.hole * 0.36, @scar.crumb) * @doneness
  Finish {
    color: toasted(color, browning)
      .mix(raw_hole, dusting * dusting * 0.55 * @doneness * (1 - @scar.crumb)),
    gloss,
    lift: (noise(@grain * 1.6) * 0.09 - crack * 0.04) * @doneness,
  }
}

fn toasted(color: Rgb, browning: F32) -> Rgb {
  color
    .mix(straw, smoothstep(0, 0.18, browning))
    .mix(gold, smoothstep(0.12, 0.52, browning))
    .mix(chestnut, smoothstep(0.48, 0.92, browning))
    .mix(burnt, smoothstep(0.85, 1.25, browning))
}

// Patches of the crust craze as it cools.
fn crackle(grain: Vec2) -> F32 {
  rim = pebble_at(grain / 3.2 + noise(grain) * 0.2).rim
  smoothstep(0.09, 0, rim) * smoothstep(0.4, 0.7, noise(grain / 9 + 70))
}
