// The whole picture, and the little that it remembers between frames. None of it affects the rules.
import browser
import ../rules/calendar
import ../rules/plane { Point, along }
import ../rules/season { Season }
import ./camera { Camera, Frame }
import ./ground
import ./mother { Posture }
import ./nest
import ./shapes { Pen }
import ./scenery

pub type Picture { camera: Camera = Camera {}, posture: Posture = Posture {}, seconds: F64 = 0.0 }

pub fn Picture.new() -> Picture { Picture {} }

pub fn Picture.advance(edit self, game: Season, seconds: F64) {
  @seconds += seconds
  @camera.follow(game.mother, seconds)
  @posture.follow(game.mother, seconds)
}

// The size is the screen's, in CSS pixels.
pub fn Picture.draw(self, pen: Pen, game: Season, size: Point) {
  frame = @camera.frame(size)
  pen.line_cap = :round
  pen.line_join = :round
  pen.save()
  pen.translate(size.x / 2.0, size.y / 2.0)
  pen.scale(frame.scale, frame.scale)
  pen.translate(-frame.center.x, -frame.center.y)
  @draw_world(pen, game, frame)
  pen.restore()
}

fn Picture.draw_world(self, pen: Pen, game: Season, frame: Frame) {
  shadow = shadow_at(game.now)
  ground.draw_sand(pen, frame)
  if frame.shows(plane.origin, 120.0) { nest.draw_nest(pen, game.clutch, shadow, @seconds) }
  for boulder in game.land.boulders {
    if frame.shows(boulder.place, 80.0) { scenery.draw_boulder(pen, boulder, shadow) }
  }

  for thicket in game.land.thickets {
    if frame.shows(thicket.place, 100.0) { scenery.draw_thicket(pen, thicket, shadow, @seconds) }
  }

  ground.draw_cliffs(pen, frame, shadow)
  mother.draw_mother(pen, game.mother, @posture, shadow, @seconds)
}

// Shadows swing round with the sun, and are longest when it's low.
fn shadow_at(now: calendar.Minute) -> Point {
  angle = calendar.sun_angle(now)
  along(angle.to_degrees() - 90.0, 8.0 + 6.0 * angle.cos().abs())
}
