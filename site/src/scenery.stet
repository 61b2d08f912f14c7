// Draws the props.
import gpu
import graphics { Fragment, RenderPass }
import shading { Rgba, Vec2, smoothstep }
import ./crust { Surface }
import ./paint { Shot }
import ./props { Prop }
import ./seamarks
import ./village

pub fn draw_wash(edit pass: RenderPass, shot: Shot) {
  pass.draw_quads(
    gpu.Buffer.of(props.posts + props.rocks),
    :premultiplied,
    prop => prop.quad(),
    (pixel, prop) => seamarks.wash(prop, pixel.position_2d() - prop.at, shot),
  )
}

pub fn draw(edit pass: RenderPass, things: [Prop], surface: Surface, shot: Shot) {
  pass.draw_quads(
    gpu.Buffer.of(things),
    :premultiplied,
    prop => prop.quad(),
    (pixel, prop) => color_at(pixel, prop, surface, shot),
  )
}

fn color_at(pixel: Fragment, prop: Prop, surface: Surface, shot: Shot) -> Rgba {
  at = pixel.position_2d() - prop.at
  match prop.kind {
    :post => seamarks.post(prop, at, shot) * unswallowed(at, surface.height_at(pixel))
    :rock => seamarks.rock(prop, at, shot)
    :boat => village.boat(prop, at, shot)
    :islander => village.islander(prop, at, shot)
    :sheep => village.sheep(prop, at, shot)
    :house => village.house(prop, at, shot)
    :lighthouse => village.lighthouse(prop, at, shot)
    :tree => village.tree(prop, at, shot)
  }
}

// As the dough rises round a post, it closes in over the top.
fn unswallowed(from_post: Vec2, dough_height: F32) -> F32 {
  smoothstep(0, -0.4, from_post.length() - smoothstep(7.5, 0, dough_height) * 5)
}
