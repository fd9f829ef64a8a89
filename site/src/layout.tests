// How the panels and the buttons share each screen with each other, the tags and the signs.
import test_tabs { BoundingBox, BrowserTab, css, wait }
import ./draw/camera { Camera, Frame }
import ./draw/guides
import ./draw/signposts
import ./draw/stage { Stage }
import ./rules/plane { Point, along, distance, point }
import ./rules/runner { Controls, Going, Runner, tick_seconds }
import ./testing/canvas { panels_of, stage_of }
import ./testing/overlaps {
  faults_in_center, is_clear, outline, shows_whole, signs_shown, with_nest_at,
}
import ./testing/playing { rush_the_ring, stand_up }
import ./testing/readings { text_of }
import ./testing/seasons { idle_until, time_on }
import ./testing/tabs { carry_on, start_on_phone, start_season }

with test_tabs

test "the dial is compact on just the screens that count as small" {
  set_time_limit(120s)
  tab = start_season(frame_rate: 4)
  for (width, height, dial_width) in [
    (999, 899, 176.0), (700, 900, 176.0), (1280, 520, 176.0), (1000, 899, 256.0), (999, 900, 256.0),
    (701, 900, 256.0), (1280, 521, 256.0),
  ] {
    tab.resize(width, height)
    expect (width, height, tab.bounding_box(css(".dial")).width) == (width, height, dial_width)
  }
}

test "on a small phone, nothing covers her belly or her pace" {
  set_time_limit(120s)
  (width, height, gauge, neighbor) =
    each((320, 568, ".almanac", ".dial"), (667, 375, ".footing", "[aria-label=Leap]"))
  tab = start_on_phone()
  tab.resize(width, height)
  expect not tab.bounding_box(css(gauge)).overlaps(tab.bounding_box(css(neighbor)))
}

// Each panel is wholly on the screen, and none overlaps another.
fn check_apart(panels: [BoundingBox], screen: Point) {
  for i, panel in panels {
    expect (screen, i, is_clear(panel, panels[..i], screen)) == (screen, i, true)
  }
}

test "on phones and tablets, either way up, the panels and buttons fit and keep apart" {
  set_time_limit(120s)
  tab = start_on_phone()
  tab.set_frame_rate(4)

  // This brings up the longest words that the gauges have.
  tab.tap("Run")
  tab.key_down("e")
  wait(1s)
  tab.press("down")
  wait(15s)
  expect text_of(tab, ".debt") == "Borrowed 36° right"
    and text_of(tab, ".almanac h2").starts_with("Night")

  for (short, long) in [
    (320, 568), (360, 640), (375, 667), (360, 740), (390, 760), (393, 852), (430, 932), (600, 960),
    (768, 1024),
  ] {
    for (width, height) in [(short, long), (long, short)] {
      tab.resize(width, height)
      check_apart(panels_of(tab), point(F64(width), F64(height)))
      expect not tab.overflows_horizontally(css(".instruments .panel, .footing p"))
      expect tab.bounding_boxes(css(".pads button")).all(box => box.width >= 44.0)
    }
  }
}

test "in a window that's too small for all the panels, the pads are still on the screen" {
  set_time_limit(120s)
  (width, height) = each((320, 320), (480, 260), (568, 220))
  tab = start_on_phone()
  tab.resize(width, height)
  expect tab.bounding_boxes(css(".pads button")).all(box => box.y + box.height <= F64(height))
}

test "in a low window, Pause isn't under a pad" {
  set_time_limit(120s)
  tab = start_on_phone()
  tab.resize(568, 220)
  pause = tab.bounding_box("Pause")
  expect not tab.bounding_boxes(css(".pads button")).any(pad => pad.overlaps(pause))
  tab.tap("Pause")
  expect tab.is_visible("Resume")
}

fn pause_on_longest_hint(tab: BrowserTab) {
  rush_the_ring(tab)
  tab.press("p")
  expect text_of(tab, ".hint").starts_with("Too fast for the eggs!")
}

// Where the nest is and how large, whatever the size of the hint's own panel.
fn without_panels(tab: BrowserTab) -> Stage { Stage { ..stage_of(tab), panels: [] } }

test "the nest stays still when a short hint gives way to the longest" {
  set_time_limit(120s)
  tab = start_on_phone()
  sizes = [(320, 568), (390, 664), (560, 600), (568, 320), (700, 360), (740, 600), (1024, 768)]
  stand_up(tab)
  stages = sizes.map(((width, height)) => {
    tab.resize(width, height)
    without_panels(tab)
  })

  pause_on_longest_hint(tab)
  frosty = carry_on(idle_until(time_on(3, 15)), has_touch: true)
  expect text_of(frosty, ".hint").ends_with("more by noon. Try another heading.")
  for i, (width, height) in sizes {
    tab.resize(width, height)
    frosty.resize(width, height)
    expect without_panels(tab) == stages[i] and without_panels(frosty) == stages[i]
  }
}

// Common screens, and those on each side of a size at which the panels or the lettering change.
fn screens() -> List<(Int, Int)> {
  var sizes: List<(Int, Int)> = [(360, 640), (375, 667), (390, 664), (393, 852), (760, 1280)]
  sides = [320, 420, 520, 521, 542, 568, 590, 640, 700, 701, 740, 859, 860, 900, 999, 1000, 1400]
  for long in sides {
    for short in sides {
      if short <= long and long >= 568 { sizes.push((short, long)) }
    }
  }

  sizes.flat_map(((short, long)) => [(short, long), (long, short)])
}

// The camera at rest, and at moments when she's in the center after sprinting in from each side.
// It lags behind her then.
fn cameras_in_center() -> List<Camera> {
  var cameras = [Camera {}].list()
  for bearing in 0..360 by 45 {
    var mother = Runner(along(F64(bearing), 900.0), bearing + 180), camera = Camera {}
    for tick in 0..300 {
      mother.tick(Controls { run: true, leap: 100.0 < mother.place.length() < 130.0 }, Going {})
      camera.follow(mother, tick_seconds)
      if mother.is_in_center() and tick % 4 == 0 { cameras.push(camera) }
    }
  }

  cameras
}

// What can't be seen from far away, with the thief in line with the nest or to one side of it.
fn faults_from_afar(frame: Frame, panels: [BoundingBox]) -> List<Text> {
  var faults = List<Text>()
  home = signposts.home_sign(frame) else panic("it's far off")
  if not shows_whole(home, panels, frame.stage.size) { faults.push("home") }
  for aside in [-1200.0, -400.0, -50.0, 0.0, 50.0, 400.0, 1200.0] {
    thief = signposts.thief_sign(frame, along(home.bearing + 90.0, aside)) else panic("so is it")
    are_apart = outline(thief).all(spot => distance(spot, home.place) > home.radius + 1.0)
      and outline(home).all(spot => distance(spot, thief.place) > thief.radius + 1.0)
    if not (are_apart and shows_whole(thief, panels, frame.stage.size)) { faults.push("thief") }
  }

  faults
}

test "on every screen, the tags and the signs are whole, and clear of all else" {
  set_time_limit(10m)
  tab = if each(true, false) { start_on_phone() } else { start_season() }
  pause_on_longest_hint(tab)
  cameras = cameras_in_center()
  expect cameras.size > 8
  for (width, height) in screens() {
    tab.resize(width, height)
    (screen, stage) = (point(F64(width), F64(height)), stage_of(tab))
    panels = panels_of(tab)
    check_apart(panels, screen)
    for camera in cameras {
      expect (screen, faults_in_center(camera.frame(stage), panels)) == (screen, [])
    }

    for bearing in 0..360 by 5 {
      frame = Camera { center: along(F64(bearing), 2000.0), span: 640.0 }.frame(stage)
      expect (screen, bearing, faults_from_afar(frame, panels)) == (screen, bearing, [])
    }

    // A target that's under a panel has a sign, and one that's anywhere in the open has none.
    for i, panel in panels {
      spot = point(panel.x + panel.width / 2.0, panel.y + panel.height / 2.0)
      expect (screen, i, signs_shown(with_nest_at(spot, stage))) == (screen, i, (true, true))
    }

    for bearing in 0..360 by 45 {
      spot = stage.middle + along(F64(bearing), stage.room - 8.0)
      expect (screen, signs_shown(with_nest_at(spot, stage))) == (screen, (false, false))
    }

    // The lettering goes by the screen, and not by the room that's left for the nest.
    size = guides.tag_for(0, Camera {}.frame(stage)).size
    expect size == (min(screen.x, screen.y) * 7.0 / 330.0).round().clamp(11.0, 16.0)
  }
}
