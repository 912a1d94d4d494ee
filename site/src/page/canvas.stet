// Draws the sky, the sun and the shore on the canvas.
import browser
import math { tau }
import ../dome/picture { Picture, dark }
import ../light/vector { Vector }
import ../scene/camera { Lens }
import ../scene/painter
import ../scene/shore { Layer }
import ./alone
import ./day
import ./exposure
import ./gaze

// A glow has no fine detail, so it's painted with at most this many pixels and then enlarged.
const pixels_at_rest = 450_000.0
const pixels_in_motion = 140_000.0

var is_moving = false

live land = shore.layers()
live edition = (alone.filter, if alone.filter is none { exposure.edition } else { alone.edition })

fn shown_picture() -> Picture {
  if alone.filter is none { exposure.picture } else { alone.portrait?.picture else dark }
}

task notice_motion {
  restart on gaze.camera, day.sun

  @is_moving = true
  await sleep(150ms)
  @is_moving = false
}

pub view SkyCanvas() {
  task draw_sky {
    restart on @edition, gaze.camera, gaze.window_size, day.sun, day.sun_bearing, @is_moving

    await next_draw()
    draw(document.element("canvas#sky"))
  }

  <canvas id="sky" aria-hidden="true"></canvas>
}

fn draw(canvas: HTMLCanvasElement) {
  sharpness = min(window.device_pixel_ratio, 2.0)
  (width, height) = (scaled(gaze.window_size.0, sharpness), scaled(gaze.window_size.1, sharpness))
  if canvas.width != width { canvas.width = width }
  if canvas.height != height { canvas.height = height }
  pen = canvas.get_context("2d") else return
  draw_glow(pen, width, height)
  draw_sun(pen, gaze.camera.lens(F64(width), F64(height)), sharpness)
  draw_shore(pen, gaze.camera.turned(day.sun_bearing, 0.0).lens(F64(width), F64(height)))
}

fn scaled(pixels: Int, factor: F64) -> u16 {
  u16((F64(pixels) * factor).round().to_int_clamped(1, 16_384))
}

fn draw_glow(pen: CanvasRenderingContext2D, width: Int, height: Int) {
  most_pixels = if @is_moving { pixels_in_motion } else { pixels_at_rest }
  shrink = min((most_pixels / F64(width * height)).sqrt(), 1.0)
  (across, down) = (scaled(width, shrink), scaled(height, shrink))
  lens = gaze.camera.lens(F64(across), F64(down))
  bytes = painter.pixels(shown_picture(), day.weather.sun_height, lens, across, down)
  small = OffscreenCanvas(across, down)
  small_pen = small.get_context("2d") else return
  small_pen.put_image_data(ImageData(bytes, across, sh: down), 0, 0)
  pen.draw_image(small, 0, 0, width, height)
}

// The sun is a plain disk with no painted glare. It has its true size once that's large enough to
// see.
fn draw_sun(pen: CanvasRenderingContext2D, lens: Lens, sharpness: F64) {
  center = lens.point(day.sun)
  pen.begin_path()
  pen.arc(center.x, center.y, max(0.267 * lens.pixels_per_degree(), 8.0 * sharpness), 0, tau)
  pen.fill_style = "#fffdf4"
  pen.fill()
}

fn draw_shore(pen: CanvasRenderingContext2D, lens: Lens) {
  for layer in @land {
    pen.global_alpha = 0.4
    draw_layer(pen, lens, layer, is_reflection: true)
    pen.global_alpha = 1.0
    draw_layer(pen, lens, layer)
  }
}

fn draw_layer(
  pen: CanvasRenderingContext2D,
  lens: Lens,
  layer: Layer,
  is_reflection: Bool = false,
) {
  pen.begin_path()
  for outline in layer.outlines {
    if outline[0].dot(lens.axes.z) < -0.9 { continue }
    for i, corner in outline {
      point = lens.point(if is_reflection { Vector { ..corner, z: -corner.z } } else { corner })
      if i == 0 { pen.move_to(point.x, point.y) } else { pen.line_to(point.x, point.y) }
    }
  }

  pen.fill_style = layer.color(day.weather.sun_height)
  pen.fill()
}
