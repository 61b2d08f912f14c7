// Pictures of a whole loaf, which are drawn away from the window.
import browser
import shading
import ./camera { Camera }
import ./coast
import ./flow
import ./day { Day }
import ./picture
import ./world { SavedWorld }

pub const small_width = 800

// A picture's width over its height.
const aspect = 4

// A new camera shows all the sea that dough can be pulled into.
expect Camera(aspect).bearing_of(shading.vec2(flow.west_bound, -flow.side_bound), 0) is none
expect Camera(aspect).bearing_of(shading.vec2(coast.causeway_length, flow.side_bound), 0) is none

pub fn draw(baked: SavedWorld, width: Int) -> HTMLCanvasElement {
  var world = baked.restore(Day.waiting())
  world.camera = Camera(aspect)
  canvas = document.create_element("canvas")
  canvas.width = width
  canvas.height = width / aspect
  picture.draw(world, canvas)
  canvas
}

// It's empty if the browser can't make one, since a loaf is worth keeping without its picture.
pub fn jpeg_of(canvas: HTMLCanvasElement) -> List<u8> {
  blob = await canvas.blob("image/jpeg") else return []
  (await blob.array_buffer() catch _ { return [] }).list()
}
