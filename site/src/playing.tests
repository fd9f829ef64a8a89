// Helpers for the page's tests.
import page { Rect }
import test_tabs { BoundingBox, BrowserTab, TestColor, css, open_blank_tab, wait }
import ./draw/camera { Camera }
import ./draw/guides
import ./draw/stage { Stage }
import ./keeping
import ./rules/autopilot { Autopilot }
import ./rules/balance { full_curl }
import ./rules/kept { Kept, text_for }
import ./rules/plane { Point, point }
import ./rules/ring { Slot }
import ./rules/runner { Controls }
import ./rules/season { Season }

// A season that's ready to play, in a window where the nest is drawn at about twice its size.
pub fn start_season(frame_rate: Int = 20) -> BrowserTab {
  tab = open_blank_tab()
  tab.resize(1000, 660)
  tab.set_frame_rate(frame_rate)
  tab.visit("/?scrub=1")
  tab.click("Begin the season")
  wait(500ms)
  tab
}

// The title, in a browser that has kept this text as its season.
pub fn open_with_kept(
  text: Str,
  frame_rate: Int = 4,
  browser: Str = "tab",
  has_touch: Bool = false,
) -> BrowserTab {
  tab = open_blank_tab(browser: browser)
  if has_touch { tab.add_touch_screen() }
  tab.resize(1000, 660)
  tab.set_frame_rate(frame_rate)
  tab.visit("/?scrub=1")
  tab.store(:unsent, keeping.key, text)
  tab.reload()
  tab
}

pub fn kept_in(tab: BrowserTab) -> Season {
  Kept.read(tab.stored(:unsent, keeping.key) else "")?.season else panic("no season is kept")
}

// A pause keeps the season as it stands, and makes no difference to her.
pub fn season_in(tab: BrowserTab) -> Season {
  tab.press("p")
  game = kept_in(tab)
  tab.press("p")
  game
}

// A kept season, carried on and still paused.
pub fn carry_on(game: Season, has_touch: Bool = false) -> BrowserTab {
  tab = open_with_kept(text_for(game), has_touch: has_touch)
  tab.click("Carry on")
  wait(250ms)
  tab
}

pub fn start_on_phone() -> BrowserTab {
  tab = open_blank_tab()
  tab.add_touch_screen()
  tab.resize(390, 760)
  tab.set_frame_rate(20)
  tab.visit("/?scrub=1")
  wait(200ms)
  expect not tab.overflows_horizontally(css(".title"))
  tab.tap("Begin the season")
  tab
}

pub fn hold_key(tab: BrowserTab, key: Str, time: Duration) {
  tab.key_down(key)
  wait(time)
  tab.key_up(key)
}

// Starts the clock, and leaves her standing in the center.
pub fn stand_up(tab: BrowserTab) {
  tab.press("up")
  wait(500ms)
}

// Moves the pointer this far to the right of the middle, and lets her tail follow.
pub fn point_tail(tab: BrowserTab, pixels: F64) {
  tab.point_at(css("canvas"), 500.0 + pixels, 400.0)
  wait(1s)
}

pub fn text_of(tab: BrowserTab, selector: Str) -> Text { tab.texts(css(selector)).join(" | ") }

// What the page fits the nest into, as the window is now.
pub fn stage_of(tab: BrowserTab) -> Stage {
  (canvas, clear) = (tab.bounding_box(css("canvas")), tab.bounding_box(css(".stage")))
  Stage(point(canvas.width, canvas.height), rect_of(clear), panels_of(tab).map(box => rect_of(box)))
}

pub fn panels_of(tab: BrowserTab) -> List<BoundingBox> {
  tab.bounding_boxes(css(".instruments .panel, .instruments button"))
}

fn rect_of(box: BoundingBox) -> Rect {
  Rect { x: box.x, y: box.y, width: box.width, height: box.height }
}

// The color of a place on the ground, while the camera is on the nest.
pub fn color_on_nest(tab: BrowserTab, place: Point) -> TestColor {
  spot = Camera {}.frame(stage_of(tab)).on_screen(place)
  tab.color_at(css("canvas"), spot.x, spot.y)
}

// The colors along the middle of one of a tag's lines, which are -1, 0 and 1 from the top.
pub fn colors_on_tag(tab: BrowserTab, slot: Slot, line: F64) -> List<TestColor> {
  tag = guides.tag_for(slot, Camera {}.frame(stage_of(tab)))
  List.filled_by(24, i => {
    spot = tag.place + point(F64(i - 12) / 12.0, 1.1 * line) * tag.size
    tab.color_at(css("canvas"), spot.x, spot.y)
  })
}

const inks: List<(Text, TestColor)> = [
  ("hatches", TestColor { r: 0x7f, g: 0xdc, b: 0xa4, a: 255 }),
  ("freezes", TestColor { r: 0x6f, g: 0xe3, b: 0xff, a: 255 }),
  ("too late", TestColor { r: 0xd9, g: 0xb8, b: 0xff, a: 255 }),
  ("frail", TestColor { r: 0xff, g: 0xe1, b: 0x4d, a: 255 }),
  ("safe", TestColor { r: 0xff, g: 0xf6, b: 0xe3, a: 255 }),
]

// The outlook on each tag round the ring, told by its ink, or "-" where there's no tag.
pub fn tag_words(tab: BrowserTab) -> Text {
  words = List.filled_by(ring.laid, slot => {
    colors = colors_on_tag(tab, slot, 1.0)
    inks.first_where(((_, ink)) => colors.has(ink))?.0 else "-"
  })

  words.join(" ")
}

// Plays the page with the autopilot's choice of keys until `is_done`, and plays `game` beside it
// with the same ones. The two keep in step if the tab has ten frames a second.
pub fn play_beside(tab: BrowserTab, edit game: Season, is_done: fn(Season) -> Bool) {
  var pilot = Autopilot(:thoughtful), held = Controls {}, was_pressed_in_leap = false
  while not is_done(game) {
    controls = pilot.controls(game)
    change_keys(tab, held, controls)
    if controls.turn != held.turn { was_pressed_in_leap = game.mother.is_airborne() }
    held = controls
    wait(100ms)

    // A steering key that's pressed in a leap holds her tail right out until it's let go.
    curl = if was_pressed_in_leap { controls.turn * full_curl } else { 0 }
    for tick in 0..6 {
      _ = game.tick(Controls { ..controls, leap: controls.leap and tick == 0, curl })
    }
  }

  change_keys(tab, held, Controls {})
}

fn change_keys(tab: BrowserTab, before: Controls, after: Controls) {
  for (key, was_down, is_down) in [
    ("up", before.run, after.run),
    ("down", before.brake, after.brake),
    ("left", before.turn < 0, after.turn < 0),
    ("right", before.turn > 0, after.turn > 0),
  ] {
    if is_down and not was_down { tab.key_down(key) }
    if was_down and not is_down { tab.key_up(key) }
  }

  if after.leap { tab.press("space") }
}
