// The game's state, and the loop that plays and paints it.
import browser
import ./draw/picture { Picture }
import ./input
import ./rules/plane { point }
import ./rules/runner { tick_seconds }
import ./rules/season { Season }

// A hidden tab gets no frames, so a long gap between two counts as a short one.
const longest_frame = 0.25

pub var season = Season(1)
var picture = Picture()

// Time that has passed, and that the rules have yet to spend on ticks.
var unspent_seconds = 0.0

pub fn run_on(canvas: HTMLCanvasElement) {
  pen = canvas.get_context("2d") else return
  var last_frame = await Window.next_frame()
  loop {
    paint(canvas, pen)
    now = await Window.next_frame()
    advance(min((now - last_frame) / 1000.0, longest_frame))
    last_frame = now
  }
}

// The picture moves on with the ticks too, so that the camera can't shake against her.
fn advance(seconds: F64) {
  @unspent_seconds += seconds

  // Rounding to the nearest tick keeps a screen at the ticks' own rate to one in each frame.
  while @unspent_seconds > tick_seconds / 2.0 {
    @unspent_seconds -= tick_seconds
    events = @season.tick(input.take_controls())
    @picture.advance(@season, events, tick_seconds)
  }
}

// The canvas fills the window, with up to two of its own pixels to each of the page's.
fn paint(canvas: HTMLCanvasElement, pen: CanvasRenderingContext2D) {
  (width, height) = Window.size()
  density = min(window.device_pixel_ratio, 2.0)
  size = point(F64(width), F64(height))
  (columns, rows) = ((size.x * density).to_int_clamped(), (size.y * density).to_int_clamped())
  if canvas.width != columns or canvas.height != rows {
    canvas.width = columns
    canvas.height = rows
  }

  pen.set_transform(density, 0, 0, density, 0, 0)
  @picture.draw(pen, @season, size)
}
