// Draws the props.
import gpu
import graphics { Fragment, RenderPass }
import shading { Rgba, smoothstep }
import ./crust { Surface }
import ./paint { Shot }
import ./props { Prop }
import ./seamarks

pub fn draw_wash(edit pass: RenderPass, shot: Shot) {
  pass.draw_quads(
    gpu.Buffer.of(props.posts + props.rocks),
    :premultiplied,
    prop => prop.quad(),
    (pixel, prop) => seamarks.wash(prop, pixel.position_2d() - prop.at, shot),
  )
}

// The rocks and the posts are tall enough to stand out of the dough, so they're drawn after it.
pub fn draw_seamarks(edit pass: RenderPass, surface: Surface, shot: Shot) {
  pass.draw_quads(
    gpu.Buffer.of(props.posts + props.rocks),
    :premultiplied,
    prop => prop.quad(),
    (pixel, prop) => if prop.kind == :post {
      sinking_post(pixel, prop, surface, shot)
    } else {
      seamarks.rock(prop, pixel.position_2d() - prop.at, shot)
    },
  )
}

// As the dough rises round a post, it closes over the top.
fn sinking_post(pixel: Fragment, prop: Prop, surface: Surface, shot: Shot) -> Rgba {
  at = pixel.position_2d() - prop.at
  showing = smoothstep(7.5, 0, surface.height_at(pixel)) * 5 - 0.3
  seamarks.post(prop, at, shot) * smoothstep(0.3, -0.1, at.length() - showing)
}
