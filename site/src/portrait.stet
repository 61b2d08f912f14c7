// Pictures of a whole loaf, which are drawn away from the window.
import browser
import locale
import shading
import time
import ./camera { Camera }
import ./coast
import ./flow
import ./loaf { Loaf }
import ./picture
import ./world { World }

const small_width = 800
const full_width = 2400

// A picture's width over its height.
const aspect = 4

// A new camera shows all the sea that dough can be pulled into.
expect Camera(aspect).bearing_of(shading.vec2(flow.west_bound, -flow.side_bound), 0) is none
expect Camera(aspect).bearing_of(shading.vec2(coast.causeway_length, flow.side_bound), 0) is none

// The canvas that the GPU draws on can't be relied on to give its pixels back, so they're copied.
fn draw(loaf: Loaf, width: Int) -> OffscreenCanvas {
  world = World.showing(loaf, Camera(aspect))
  height = width / aspect
  easel = document.create_element("canvas")
  easel.width = width
  easel.height = height

  var channels = List<u8>()
  for pixel in await picture.draw_to_texture(world, easel).read() { channels.put_le32(pixel) }
  canvas = OffscreenCanvas(width, height)
  pen = canvas.get_context("2d") else panic("a new canvas has a 2D context")
  pen.put_image_data(ImageData(Uint8ClampedArray(channels), width, sh: height), 0, 0)
  canvas
}

// It's empty if the browser can't make one, since a loaf is worth keeping without its picture.
pub fn small_jpeg(loaf: Loaf) -> List<u8> {
  canvas = await draw(loaf, small_width)
  (await (await canvas.convert_to_blob(type: "image/jpeg")).array_buffer()).list() catch _ { [] }
}

pub action download(loaf: Loaf) {
  skip if running

  png = await (await draw(loaf, full_width)).convert_to_blob(type: "image/png")
  arrival = loaf.label.arrival
  offset = locale.utc_offset(arrival) else panic("the browser doesn't know its own time zone")
  Files.download(File([png], file_name(arrival + offset), type: "image/png"))
}

// `on_clock` is a moment whose date and time in UTC are the local ones.
fn file_name(on_clock: Moment) -> Text {
  minutes = on_clock.ms().floor_div(60_000).floor_mod(24 * 60)
  "loaf-{time.date(on_clock)}-{(minutes / 60).zero_pad(2)}{(minutes % 60).zero_pad(2)}.png"
}

expect time.parse("2027-01-08T09:30:59Z").map(file_name) == "loaf-2027-01-08-0930.png"
expect time.parse("2027-12-31T23:05:00Z").map(file_name) == "loaf-2027-12-31-2305.png"
