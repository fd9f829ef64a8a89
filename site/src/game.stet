// The game's state, and the loop that plays and paints it.
import browser
import page { Rect }
import router
import storage
import widgets/dialog
import ./draw/picture { Picture }
import ./draw/stage { Stage }
import ./input
import ./keeping
import ./news
import ./rules/plane { Point, point }
import ./rules/runner { tick_seconds }
import ./rules/season { Event, Season }
import ./rules/snapshot { Snapshot }
import ./sound

// A hidden tab gets no frames, so a long gap between two counts as a short one.
const longest_frame = 0.25

const scrub_count = 1_000_000

pub type Phase = title | playing | paused | ended

pub var phase = Phase.title

// Which scrub she's in. An address such as "?scrub=7" chooses the first.
pub var scrub_number = router.query("scrub")?.to_int() else Random.below(scrub_count)

pub var season = Season(@scrub_number)
var picture = Picture(@season)

// The most eggs that have hatched in one season.
pub live best = storage.slot("best", 0)

// Time that has passed, and that the rules have yet to spend on ticks.
var unspent_seconds = 0.0

pub fn play() {
  @phase = :playing
  @unspent_seconds = 0.0  // It isn't kept, so a pause drops it just as a reload does.
  take_focus()
}

// Otherwise Space would press whichever button had the focus.
pub fn take_focus() { Window.focus("game") }

pub fn pause() {
  if @phase != :playing or @season.is_over() { return }
  @phase = :paused
  keeping.catch_up(@scrub_number, @season)
}

pub fn toggle_pause() {
  if @phase == :paused { play() } else { pause() }
}

// Until she has got up, there's nothing to lose, and what's kept is an earlier season.
pub action start_over() {
  skip if running

  if @season.has_begun {
    is_agreed = await dialog.confirm(
      "Start over?",
      detail: "This season and its eggs will be forgotten.",
      accept: "Yes, start over",
      decline: "Keep this season",
      is_destructive: true,
    )

    if not is_agreed { return }
    keeping.forget_own()
  }

  start_in_new_scrub()
}

pub fn start_in_new_scrub() { start_in(Random.below(scrub_count)) }

pub fn start_in(number: Int) {
  open(number, Season(number))
  play()
}

// Opens a kept season paused, or at its record if it's over.
pub fn go_back_to(kept: Snapshot) {
  keeping.adopt()
  open(kept.scrub_number, kept.season)
  @phase = if @season.is_over() { :ended } else { :paused }
}

fn open(number: Int, take opened: Season) {
  @scrub_number = number
  @picture = Picture(opened)
  @season = opened
  input.let_go()
  news.clear()
}

// A key that's let go in another window is never reported, and nor would the player see the eggs.
task pause_when_unwatched {
  loop {
    await Window.wait_for(["blur", "visibilitychange", "pagehide"])
    input.let_go()
    pause()
  }
}

task note_best {
  run while @season.is_over()

  hatched = @season.clutch.tally().hatched
  @best.change(it => it = max(it, hatched))
}

// The last chick gets a moment to itself before the record appears.
task end_season {
  run while @season.is_over() and @phase == :playing

  await sleep(2s)
  @phase = :ended
}

pub fn run_on(canvas: HTMLCanvasElement) {
  pen = canvas.get_context("2d") else return
  var last_frame = await Window.next_frame()
  loop {
    paint(canvas, pen)
    now = await Window.next_frame()
    if @phase != :paused { advance(min((now - last_frame) / 1000.0, longest_frame)) }
    last_frame = now
  }
}

// The picture moves on with the ticks too, so that the camera can't shake against her.
fn advance(seconds: F64) {
  @unspent_seconds += seconds
  var to_sound = List<Event>()

  // Rounding to the nearest tick keeps a screen at the ticks' own rate to one in each frame.
  while @unspent_seconds > tick_seconds / 2.0 {
    @unspent_seconds -= tick_seconds
    events = if @phase == :playing { play_tick() } else { [] }
    @picture.advance(@season, events, tick_seconds)
    news.announce(events, @season)
    to_sound += events
  }

  sound.play(to_sound)
}

fn play_tick() -> List<Event> {
  if @season.is_over() { return [] }
  (had_begun, mother) = (@season.has_begun, copy @season.mother)
  events = @season.tick(input.take_controls(mother))
  input.note_step(mother, @season.mother)
  keeping.note_tick(@scrub_number, @season, had_begun)
  events
}

// The canvas fills the window, with up to two of its own pixels to each of the page's.
fn paint(canvas: HTMLCanvasElement, pen: CanvasRenderingContext2D) {
  (width, height) = Window.size()
  density = min(window.device_pixel_ratio, 2.0)
  size = point(F64(width), F64(height))
  (columns, rows) = ((size.x * density).to_int_clamped(), (size.y * density).to_int_clamped())
  if canvas.width != columns or canvas.height != rows {
    canvas.width = columns
    canvas.height = rows
  }

  pen.set_transform(density, 0, 0, density, 0, 0)
  @picture.draw(pen, @season, stage_on(size), shows_guides: @phase is :playing | :paused)
}

// While there are panels, the style sheet leaves an empty element in the room between them.
fn stage_on(size: Point) -> Stage {
  if page.rect(".stage") is some(clear) { return Stage(size, clear, panels()) }

  // The record has the rest.
  share = if @phase == :ended and size.x >= 1200.0 { 0.36 } else { 1.0 }
  Stage.bare(point(size.x * share, size.y))
}

fn panels() -> List<Rect> {
  document.query_selector_all(".instruments .panel, .instruments button").map(panel => {
    box = panel.get_bounding_client_rect()
    Rect { x: box.x, y: box.y, width: box.width, height: box.height }
  })
}
