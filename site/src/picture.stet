// Draws the world, from the ground up.
import browser
import gpu
import graphics { Frame, RenderPass }
import shading { Quad, Vec2, black, rgb }
import ./crust
import ./ground
import ./lighting
import ./paint { Shot }
import ./van { Van }
import ./world { World }

pub fn draw(world: World, canvas: HTMLCanvasElement) {
  var frame = Frame.new(canvas)
  view = world.camera.view()
  shot = Shot { time: F32(world.time), pixel: view.size.y / F32(frame.height) }
  surface = crust.survey(edit frame, world.loaf, view, shot)
  frame.render_to_screen(black, (edit pass) => {
    pass.camera = view
    pass.fill(pixel => ground.color_at(pixel.position_2d(), shot))
    pass.fill_with_alpha(:premultiplied, pixel => lighting.color_at(pixel, surface, shot))
    pass.draw_quads(
      world.loaf.poppy.all,
      :premultiplied,
      seed => seed.quad(shot),
      (pixel, seed) => seed.color_at(pixel.position_2d(), shot),
    )
    if world.hand is some(held) and held.tool == :slash { draw_blade(edit pass, held.path, shot) }
    pass.draw_quads(
      gpu.Buffer.of([Van.of(world.today)]),
      :premultiplied,
      van => van.quad(),
      (pixel, van) => van.color_at(pixel.position_2d(), shot),
    )
  })
}

fn draw_blade(edit pass: RenderPass, path: [Vec2], shot: Shot) {
  pass.draw_quads(
    gpu.Buffer.of(path),
    :alpha,
    at => Quad.square(at, 1),
    (pixel, at) => rgb(0.4, 0.22, 0.08)
      .with_alpha(shot.cover((pixel.position_2d() - at).length() - 0.28)),
  )
}
