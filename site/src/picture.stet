// Draws the world, from the ground up.
import browser
import gpu
import graphics { Frame, RenderPass, Sampler, Texture }
import shading { Camera2d, Quad, Vec2, black, rgb, transparent }
import ./air
import ./crust { Surface }
import ./feast { Feast }
import ./ground
import ./gulls { Gull }
import ./lighting
import ./paint { Shot }
import ./plumage
import ./props
import ./scenery
import ./sheet { Bulk }
import ./sky { Sky }
import ./van { Van }
import ./world { World }

pub fn draw(world: World, canvas: HTMLCanvasElement) {
  var frame = Frame.new(canvas)
  scene = draw_scene(edit frame, world)
  frame.render_to_screen(black, (edit pass) => draw_air(edit pass, scene))
}

// The same picture, but one that can be read back. The canvas only gives its size.
pub fn draw_to_texture(world: World, canvas: HTMLCanvasElement) -> Texture {
  var frame = Frame.new(canvas)
  scene = draw_scene(edit frame, world)
  texture = graphics.create_texture_by_drawing(
    frame.width,
    frame.height,
    transparent,
    (edit pass) => draw_air(edit pass, scene),
    format: :rgba8,
    sampler: Sampler { mipmaps: false },
  )

  // A frame has to end before the texture is waited for, and only a pass on its canvas ends it.
  frame.render_to_screen(black, (edit _) => {})
  texture
}

// All that the last pass needs.
data Scene { unlit: Texture, view: Camera2d, sky: Sky, van: Van, bulk: Bulk }

fn draw_scene(edit frame: Frame, world: World) -> Scene {
  view = world.camera.view()
  shot = Shot { time: F32(world.time), pixel: view.size.y / F32(frame.height) }
  (sky, van) = (Sky.of(world.today, shot.time), world.van())
  surface = crust.survey(edit frame, world.dough, sky, Feast.of(world.today), view, shot)
  unlit = frame.render_to_texture(frame.width, frame.height, transparent, (edit pass) => {
    pass.camera = view
    pass.fill(pixel => ground.color_at(pixel.position_2d(), shot))
    scenery.draw_wash(edit pass, shot)
    scenery.draw(edit pass, props.on_land, surface, shot)
    draw_dough(edit pass, world, surface, sky, shot)

    // These stand out of the dough, or are lifted by it.
    scenery.draw(edit pass, props.posts + props.rocks + props.boats, surface, shot)
    draw_van(edit pass, van, shot)
    if world.today.phase is :feasting | :homeward { draw_gulls(edit pass, world.flock, shot) }
  })

  Scene { unlit, view, sky, van, bulk: surface.bulk }
}

fn draw_air(edit pass: RenderPass, scene: Scene) {
  pass.camera = scene.view
  pass.fill(pixel => {
    unlit = scene.unlit.load(pixel.column(), pixel.row()).rgb()
    air.seen_through(unlit, pixel, scene.sky, scene.van, scene.bulk)
  })
}

fn draw_dough(edit pass: RenderPass, world: World, surface: Surface, sky: Sky, shot: Shot) {
  pass.fill_with_alpha(:premultiplied, pixel => lighting.color_at(pixel, surface, shot))

  // The loaf stops changing when the van arrives, but a seed that's in the air still has to fall.
  since_arrival = F32(world.today.baking_time()) / 1000
  pass.draw_quads(
    world.dough.seeds.all,
    :premultiplied,
    seed => seed.older_by(since_arrival).quad(shot),
    (pixel, seed) => {
      is_eaten = seed.is_stuck and not surface.covers(pixel)
      if is_eaten {
        transparent
      } else {
        seed.older_by(since_arrival).color_at(pixel.position_2d(), sky.doneness(seed.at), shot)
      }
    },
  )
  if world.hand is some(held) and held.tool == :slash { draw_blade(edit pass, held.path, shot) }
}

fn draw_van(edit pass: RenderPass, van: Van, shot: Shot) {
  pass.draw_quads(
    gpu.Buffer.of([van.quad()]),
    :premultiplied,
    quad => quad,
    (pixel, _) => van.color_at(pixel.position_2d(), shot),
  )
}

fn draw_blade(edit pass: RenderPass, path: [Vec2], shot: Shot) {
  pass.draw_quads(
    gpu.Buffer.of(path),
    :alpha,
    at => Quad.square(at, 1),
    (pixel, at) => rgb(0.4, 0.22, 0.08)
      .with_alpha(shot.cover((pixel.position_2d() - at).length() - 0.28)),
  )
}

fn draw_gulls(edit pass: RenderPass, flock: gpu.Buffer<Gull>, shot: Shot) {
  pass.draw_quads(
    flock,
    :premultiplied,
    gull => plumage.shadow_quad(gull),
    (pixel, gull) => plumage.shadow_at(gull, pixel.position_2d(), shot),
  )
  pass.draw_quads(
    flock,
    :premultiplied,
    gull => plumage.quad(gull),
    (pixel, gull) => plumage.color_at(gull, pixel.position_2d(), shot),
  )
}
