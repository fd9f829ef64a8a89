// The game's state, and the loop that plays and paints it.
import browser
import ./draw/picture { Picture }
import ./rules/plane { point }
import ./rules/season { Season }

// A hidden tab gets no frames, so a long gap between two counts as a short one.
const longest_frame = 0.25

pub var season = Season(1)
var picture = Picture()

pub fn run_on(canvas: HTMLCanvasElement) {
  pen = canvas.get_context("2d") else return
  var last_frame = await Window.next_frame()
  loop {
    paint(canvas, pen)
    now = await Window.next_frame()
    advance(min((now - last_frame) / 1000.0, longest_frame))
    last_frame = now
  }
}

fn advance(seconds: F64) { @picture.advance(@season, seconds) }

// The canvas fills the window, with up to two of its own pixels to each of the page's.
fn paint(canvas: HTMLCanvasElement, pen: CanvasRenderingContext2D) {
  (width, height) = Window.size()
  density = min(window.device_pixel_ratio, 2.0)
  size = point(F64(width), F64(height))
  (columns, rows) = ((size.x * density).to_int_clamped(), (size.y * density).to_int_clamped())
  if canvas.width != columns or canvas.height != rows {
    canvas.width = columns
    canvas.height = rows
  }

  pen.set_transform(density, 0, 0, density, 0, 0)
  @picture.draw(pen, @season, size)
}
