import test_tabs { BoundingBox, BrowserTab, TestColor, css, wait }
import ../rules/plane { along, distance, origin, point }
import ../rules/runner { Controls, Going, Runner, tick_seconds }
import ../testing/canvas { panels_of, stage_of, tag_words }
import ../testing/playing { hold_key, rush_the_ring, stand_up }
import ../testing/readings { text_of }
import ../testing/seasons { idle_until, play_until, third_night_tags, time_on }
import ../testing/tabs { carry_on, start_on_phone, start_season }

with test_tabs

const name_color = TestColor { r: 0xff, g: 0xc8, b: 0x61, a: 255 }
const bare_color = TestColor { r: 0xff, g: 0xa5, b: 0x96, a: 255 }
const covered_color = TestColor { r: 0xc8, g: 0xf7, b: 0xcf, a: 255 }
const home_color = TestColor { r: 0x5c, g: 0x36, b: 0x20, a: 255 }
const tip_color = TestColor { r: 0xff, g: 0xfa, b: 0xf0, a: 255 }

fn hides(tab: BrowserTab, panel: Str, color: TestColor) -> Bool {
  has_color(tab, tab.bounding_box(css(panel)), color)
}

// Whether the canvas has this color anywhere in a box, whatever lies over it.
fn has_color(tab: BrowserTab, box: BoundingBox, color: TestColor) -> Bool {
  for down in 0..box.height.to_int_clamped() by 3 {
    for across in 0..box.width.to_int_clamped() by 2 {
      if tab.color_at(css("canvas"), box.x + F64(across), box.y + F64(down)) == color {
        return true
      }
    }
  }

  false
}

test "on a phone, neither the dial nor the hint lies over an egg's name" {
  set_time_limit(120s)
  (width, height, panel) = each((390, 664, ".dial"), (320, 568, ".dial"), (667, 375, ".hint"))
  tab = start_on_phone()
  tab.resize(width, height)
  tab.tap("Run")
  wait(500ms)
  expect not hides(tab, panel, name_color)
}

test "with home due south, the hint leaves the tip of its sign showing" {
  set_time_limit(120s)
  tab = start_season()
  tab.resize(1280, 760)
  hold_key(tab, "up", 3500ms)
  hold_key(tab, "down", 2s)
  expect not hides(tab, ".hint", tip_color)
}

// How wide each egg's name is, for lettering of size 1, in DejaVu Sans Bold. That's wider than the
// usual system fonts. The widest outlook, "hatches", is 4.0 in its smaller lettering.
const name_widths = [3.70, 2.72, 2.40, 2.93, 3.61, 2.57, 2.14, 2.77, 1.80, 3.53, 1.60, 3.04]

fn box_round(middle: Point, width: F64, height: F64) -> BoundingBox {
  BoundingBox { x: middle.x - width / 2.0, y: middle.y - height / 2.0, width, height }
}

// Each includes the dark edge of its letters.
fn tag_boxes(frame: Frame) -> List<BoundingBox> {
  List.filled_by(12, slot => {
    tag = guides.tag_for(slot, frame)
    box_round(tag.place, (max(name_widths[slot], 4.0) + 0.26) * tag.size, 3.46 * tag.size)
  })
}

test "on a phone, all twelve tags are drawn where they're meant to be, Amber bare and Clay covered" {
  set_time_limit(120s)
  (width, height) = each((390, 664), (320, 568), (667, 375))
  tab = start_on_phone()
  tab.resize(width, height, pixel_ratio: 2.0)
  tab.tap("Run")
  wait(500ms)
  tags = tag_boxes(Camera {}.frame(stage_of(tab)))
  expect tags.all(tag => has_color(tab, tag, name_color))
  expect has_color(tab, tags[0], bare_color) and has_color(tab, tags[2], covered_color)
}

test "on the smallest phone, either way up, all three lines of every tag are drawn in the clear" {
  set_time_limit(120s)
  (width, height) = each((320, 568), (568, 320))
  tab = carry_on(idle_until(time_on(3, 15)), has_touch: true)
  tab.resize(width, height, pixel_ratio: 2.0)
  tab.click("Resume")
  wait(250ms)
  frame = Camera {}.frame(stage_of(tab))
  panels = panels_of(tab)
  expect faults_in_center(frame, panels) == []
  for slot, tag in tag_boxes(frame) {
    third = tag.height / 3.0
    cover_color = if slot is 2 | 3 | 5 | 6 | 8 | 9 { covered_color } else { bare_color }
    expect has_color(tab, BoundingBox { ..tag, height: third }, name_color)
    expect has_color(tab, BoundingBox { ..tag, y: tag.y + third, height: third }, cover_color)
  }

  expect tag_words(tab) == third_night_tags
}

// Points all round a sign's rim, and along its tip.
fn outline(sign: signposts.Sign) -> List<Point> {
  List.filled_by(24, i => sign.place + along(15.0 * F64(i), sign.radius + 1.0))
    + [0.6, 0.8, 1.0].map(
      part => sign.place + along(sign.bearing, part * (1.5 * sign.radius + 5.0))
    )
}

fn is_clear(box: BoundingBox, others: [BoundingBox], screen: Point) -> Bool {
  0.0 <= box.x <= screen.x - box.width
    and 0.0 <= box.y <= screen.y - box.height
    and not others.any(other => other.overlaps(box))
}

fn shows_whole(sign: signposts.Sign, others: [BoundingBox], screen: Point) -> Bool {
  outline(sign).all(spot => is_clear(box_round(spot, 0.01, 0.01), others, screen))
}

// The camera at rest, and at moments when she's in the center after sprinting in from each side.
// It lags behind her then.
fn cameras_in_center() -> List<Camera> {
  var cameras = [Camera {}].list()
  for bearing in 0..360 by 45 {
    var mother = Runner(along(F64(bearing), 900.0), bearing + 180), camera = Camera {}
    for tick in 0..300 {
      mother.tick(Controls { run: true, leap: 100.0 < mother.place.length() < 130.0 }, Going {})
      camera.follow(mother, tick_seconds)
      if mother.is_in_center() and tick % 4 == 0 { cameras.push(camera) }
    }
  }

  cameras
}

// What can't be read in the center, with the thief on any side.
fn faults_in_center(frame: Frame, panels: [BoundingBox]) -> List<Text> {
  var faults = List<Text>()
  tags = tag_boxes(frame)
  for slot, tag in tags {
    if not is_clear(tag, panels + tags[..slot], frame.stage.size) { faults.push(ring.names[slot]) }
  }

  for bearing in 0..360 by 5 {
    sign = signposts.thief_sign(frame, along(F64(bearing), 2000.0)) else panic("it's far off")
    if not shows_whole(sign, panels + tags, frame.stage.size) { faults.push("thief at {bearing}°") }
  }

  faults
}

// What can't be seen from far away, with the thief in line with the nest or to one side of it.
fn faults_from_afar(frame: Frame, panels: [BoundingBox]) -> List<Text> {
  var faults = List<Text>()
  home = signposts.home_sign(frame) else panic("it's far off")
  if not shows_whole(home, panels, frame.stage.size) { faults.push("home") }
  for aside in [-1200.0, -400.0, -50.0, 0.0, 50.0, 400.0, 1200.0] {
    thief = signposts.thief_sign(frame, along(home.bearing + 90.0, aside)) else panic("so is it")
    are_apart = outline(thief).all(spot => distance(spot, home.place) > home.radius + 1.0)
      and outline(home).all(spot => distance(spot, thief.place) > thief.radius + 1.0)
    if not (are_apart and shows_whole(thief, panels, frame.stage.size)) { faults.push("thief") }
  }

  faults
}

// The camera when the nest is at this spot on the screen.
fn with_nest_at(spot: Point, stage: Stage) -> Frame {
  frame = Camera { span: 640.0 }.frame(stage)
  Frame { ..frame, focus: (stage.middle - spot) / frame.scale }
}

// Whether there's a sign for home, and one for a thief that's right at the nest.
fn signs_shown(frame: Frame) -> (Bool, Bool) {
  (signposts.home_sign(frame) is not none, signposts.thief_sign(frame, origin) is not none)
}

// Common screens, and those on each side of a size at which the panels or the lettering change.
fn screens() -> List<(Int, Int)> {
  var sizes: List<(Int, Int)> = [(360, 640), (375, 667), (390, 664), (393, 852), (760, 1280)]
  sides = [320, 420, 520, 521, 542, 568, 590, 640, 700, 701, 740, 859, 860, 900, 999, 1000, 1400]
  for long in sides {
    for short in sides {
      if short <= long and long >= 568 { sizes.push((short, long)) }
    }
  }

  sizes.flat_map(((short, long)) => [(short, long), (long, short)])
}

fn pause_on_longest_hint(tab: BrowserTab) {
  rush_the_ring(tab)
  tab.press("p")
  expect text_of(tab, ".hint").starts_with("Too fast for the eggs!")
}

test "on every screen, the tags and the signs are whole, and clear of all else" {
  set_time_limit(10m)
  tab = if each(true, false) { start_on_phone() } else { start_season() }
  pause_on_longest_hint(tab)
  cameras = cameras_in_center()
  expect cameras.size > 8
  for (width, height) in screens() {
    tab.resize(width, height)
    (screen, stage) = (point(F64(width), F64(height)), stage_of(tab))
    panels = panels_of(tab)
    for i, panel in panels {
      expect (screen, i, is_clear(panel, panels[..i], screen)) == (screen, i, true)
    }

    for camera in cameras {
      expect (screen, faults_in_center(camera.frame(stage), panels)) == (screen, [])
    }

    for bearing in 0..360 by 5 {
      frame = Camera { center: along(F64(bearing), 2000.0), span: 640.0 }.frame(stage)
      expect (screen, bearing, faults_from_afar(frame, panels)) == (screen, bearing, [])
    }

    // A target that's under a panel has a sign, and one that's anywhere in the open has none.
    for i, panel in panels {
      spot = point(panel.x + panel.width / 2.0, panel.y + panel.height / 2.0)
      expect (screen, i, signs_shown(with_nest_at(spot, stage))) == (screen, i, (true, true))
    }

    for bearing in 0..360 by 45 {
      spot = stage.middle + along(F64(bearing), stage.room - 8.0)
      expect (screen, signs_shown(with_nest_at(spot, stage))) == (screen, (false, false))
    }

    // The lettering goes by the screen, and not by the room that's left for the nest.
    size = guides.tag_for(0, Camera {}.frame(stage)).size
    expect size == (min(screen.x, screen.y) * 7.0 / 330.0).round().clamp(11.0, 16.0)
  }
}

test "with the nest under the buttons, the sign for home shows, pointing south" {
  set_time_limit(120s)
  tab = start_on_phone()
  tab.resize(390, 664)
  hold_key(tab, "up", 2500ms)
  hold_key(tab, "down", 3s)

  var mother = Runner(origin, 0, stance: :sitting), camera = Camera {}
  for tick in 0..330 {
    mother.tick(Controls { run: tick < 150, brake: tick >= 150 }, Going {})
    camera.follow(mother, tick_seconds)
  }

  frame = camera.frame(stage_of(tab))
  expect tab.bounding_box(css(".pads")).overlaps(box_round(frame.on_screen(origin), 1.0, 1.0))
  sign = signposts.home_sign(frame) else panic("there's no sign")
  expect sign.bearing.abs().is_near(180.0, 0.01)
    and shows_whole(sign, panels_of(tab), frame.stage.size)
  expect tab.color_at(css("canvas"), sign.place.x, sign.place.y) == home_color
  expect tab.color_at(css("canvas"), sign.place.x, sign.place.y + 25.0) == tip_color
}

test "the sign for home doesn't blink as the nest passes under the panels and off the screen" {
  set_time_limit(120s)
  (width, height, has_touch) = each((390, 664, true), (1280, 900, false))
  tab = if has_touch { start_on_phone() } else { start_season() }
  tab.resize(width, height)
  (stage, top) = (stage_of(tab), tab.bounding_box(css(".hint")).y)
  for y in stage.middle.y.to_int_clamped()..height + 100 {
    (is_shown, _) = signs_shown(with_nest_at(point(stage.middle.x, F64(y)), stage))
    expect (y, is_shown) == (y, F64(y) > top - 4.0)
  }
}

// Where the nest is and how large, whatever the size of the hint's own panel.
fn without_panels(tab: BrowserTab) -> Stage { Stage { ..stage_of(tab), panels: [] } }

test "the nest stays still when a short hint gives way to the longest" {
  set_time_limit(120s)
  tab = start_on_phone()
  sizes = [(320, 568), (390, 664), (560, 600), (568, 320), (700, 360), (740, 600), (1024, 768)]
  stand_up(tab)
  stages = sizes.map(((width, height)) => {
    tab.resize(width, height)
    without_panels(tab)
  })

  pause_on_longest_hint(tab)
  frosty = carry_on(idle_until(time_on(3, 15)), has_touch: true)
  expect text_of(frosty, ".hint").ends_with("more by noon. Try another heading.")
  for i, (width, height) in sizes {
    tab.resize(width, height)
    frosty.resize(width, height)
    expect without_panels(tab) == stages[i] and without_panels(frosty) == stages[i]
  }
}

test "a season that's carried on opens with the camera on her, and the chicks that have hatched" {
  set_time_limit(120s)
  game = play_until(now => now.clutch.tally().hatched > 0 and now.mother.place.length() > 500.0)
  picture = Picture(game)
  expect picture.camera.frame(Stage.bare(point(400.0, 400.0))).shows(game.mother.place, -50.0)
  expect picture.chicks.size == game.clutch.tally().hatched
  expect picture.chicks.all(chick => game.clutch.eggs[chick.slot].fate is :hatched(_))
}
