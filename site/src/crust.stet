// The height and color of the dough's surface at each pixel, before it's lit.
import gpu
import graphics { Format, Fragment, Frame, Output, Texture }
import shading {
  Camera2d, Vec2, exp, noise, rgba, saturate, smoothstep, sqrt, tanh, transparent, vec2,
}
import ./coast
import ./dent { Dent }
import ./dough { Dough }
import ./feast { Feast }
import ./leaf { Leaf }
import ./paint { Shot, pebble_at }
import ./props
import ./sheet { Bulk }
import ./skin { Skin }
import ./sky { Sky }

// The channels of `relief` are the height, how far inside the dough's edge it is, its gloss, and
// how well done it is.
pub data Surface { color: Texture, relief: Texture, bulk: Bulk }

pub fn Surface.covers(self, pixel: Fragment) -> Bool {
  @relief.load(pixel.column(), pixel.row()).g > 0
}

pub fn Surface.height_at(self, pixel: Fragment) -> F32 {
  @relief.load(pixel.column(), pixel.row()).r
}

// What has been done to the dough, by a hand, the sun and the gulls.
data Marks { dents: Texture, leaves: Texture, sky: Sky, meal: Feast }

pub fn survey(
  edit frame: Frame,
  dough: Dough,
  sky: Sky,
  meal: Feast,
  view: Camera2d,
  shot: Shot,
) -> Surface {
  bulk = dough.body.bulk()
  marks = Marks {
    dents: survey_dents(edit frame, dough, view),
    leaves: leaf.survey(edit frame, dough.cut_links(), view),
    sky,
    meal,
  }

  formats: [Format; _] = [:rgba16_float, :rgba32_float]
  layers = frame.render_to_textures(frame.width, frame.height, formats, (edit pass) => {
    pass.camera = view
    pass.fill_with_output(:replace, pixel => surface_at(pixel, dough, bulk, marks, shot))
  })

  Surface { color: layers[0], relief: layers[1], bulk }
}

fn survey_dents(edit frame: Frame, dough: Dough, view: Camera2d) -> Texture {
  // A post leaves a dimple in the dough that swallows it.
  dimples = props.posts.map(post => Dent { at: post.at, radius: 2.4, depth: 0.2 })
  frame.render_to_texture(
    frame.width,
    frame.height,
    transparent,
    format: :r16_float,
    (edit pass) => {
      pass.camera = view
      pass.draw_quads(
        gpu.Buffer.of(dough.dents + dimples),
        :sum,
        dent => dent.quad(),
        (pixel, dent) => rgba(dent.depth_at(pixel.position_2d()), 0, 0, 0),
      )
    },
  )
}

fn surface_at(pixel: Fragment, dough: Dough, bulk: Bulk, marks: Marks, shot: Shot) -> Output {
  at = hanging_from_van(pixel.position_2d(), dough)
  cell = dough.body.at(at)
  slope = pixel.derivative(_ => cell.depth).length() / shot.pixel
  from_bite = marks.meal.from_bite(at, cell.depth)
  inside = min(cell.depth / max(slope, 0.01), min(dough.door + 1.5 - at.x, from_bite))
  if inside < -shot.pixel {
    return Output { color: transparent, second: rgba(0, inside, 0, 0) }
  }

  plumpness = bulk.at(at)
  grain = grain_of(cell.origin, dough)
  risen = smoothstep(0.15, 0.75, plumpness)
  pressed = tanh(marks.dents.load(pixel.column(), pixel.row()).r)
  dome = sqrt(max(cell.depth, 0)) * (1 - pressed * 0.62)
  scar = Leaf.at(pixel, marks.leaves, grain)
  swelling = (pillows(grain) + bumps(grain)) * risen * (1 - scar.crumb * 0.4)
  skin = Skin {
    grain,
    exposure: dome * (0.46 + plumpness * 0.3) + swelling * 0.11,
    scar,
    doneness: marks.sky.doneness(at),
    from_bite,
  }

  finish = skin.finish(shot)
  height = dome * (1.5 + plumpness * (5 + plumpness * 8) + swelling + scar.lift + finish.lift)
  Output {
    color: finish.color.opaque(),
    second: rgba(height * sqrt(saturate(from_bite)), inside, finish.gloss, skin.doneness),
  }
}

// The last of the ribbon is still in the air, and swings from the middle of the van's door.
fn hanging_from_van(at: Vec2, dough: Dough) -> Vec2 {
  swing = dough.fallen.middle(at.x) - coast.road_at(at.x)
  at + swing * smoothstep(dough.door - 7, dough.door, at.x)
}

// A place on the dough's skin, measured as it would be if it rose untouched. The patterns that are
// made from it spread out where the dough is stretched, and crowd into wrinkles where it's bunched.
fn grain_of(origin: Vec2, dough: Dough) -> Vec2 {
  aside = coast.off_road(origin)
  vec2(origin.x, aside * 3 + tanh(aside / 2) * 12 + dough.fallen.whim * 100)
}

// Risen dough billows, with a soft crease wherever two billows meet.
fn pillows(grain: Vec2) -> F32 {
  wander = vec2(noise(grain / 14), noise(grain / 14 + 30)) * 7
  billow = pebble_at((grain + wander) / vec2(24, 32))
  crease = exp(-vec2(billow.rim, 0.07).length() * 4.5)
  noise(grain / 11) * 1.6 - crease * smoothstep(0.15, 0.8, noise(grain / 19 + 7)) * 3.6
}

// Strands of gluten run along the dough, and bubbles push up its skin.
fn bumps(grain: Vec2) -> F32 {
  strands = noise(grain / vec2(30, 2.6)) * 0.2 + noise(grain / vec2(14, 0.8)) * 0.03
  bubble = pebble_at(grain / 4.5)
  blister = smoothstep(0, 0.3, bubble.rim) * exp(-bubble.offset.length_squared() * 11)
  strands + blister * smoothstep(0.6, 1, bubble.luck) * 0.5
}
