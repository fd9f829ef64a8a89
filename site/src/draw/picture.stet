// The whole picture, and the little that it remembers between frames. None of it affects the rules.
import browser
import ../rules/calendar
import ../rules/plane { Point }
import ../rules/ring { Slot }
import ../rules/season { Event, Season }
import ./animals
import ./camera { Camera, Frame }
import ./ground
import ./guides
import ./light
import ./mother { Posture }
import ./nest
import ./scenery
import ./shapes { Pen }
import ./signposts
import ./stage { Stage }
import ./traces { Traces }

data Chick { slot: Slot, hatched_at: F64 }

pub type Picture {
  camera: Camera = Camera {},
  posture: Posture = Posture {},
  traces: Traces = Traces(),
  chicks: List<Chick> = [],
  seconds: F64 = 0.0,
}

// The picture once it has settled on a season, which may be one that's being carried on.
pub fn Picture.new(game: Season) -> Picture {
  long_enough = 60.0
  var picture = Picture {}
  picture.follow(game, long_enough)
  for slot, one in game.clutch.eggs {
    if one.fate is :hatched(_) {
      picture.chicks.push(Chick { slot, hatched_at: -long_enough })
    }
  }

  picture
}

fn Picture.follow(edit self, game: Season, seconds: F64) {
  if game.is_over() { @camera.go_home(seconds) } else { @camera.follow(game.mother, seconds) }
  @posture.follow(game.mother, seconds)
}

pub fn Picture.advance(edit self, game: Season, events: [Event], seconds: F64) {
  @seconds += seconds
  @follow(game, seconds)
  @traces.follow(game.mother, @posture.strides, seconds)
  for event in events {
    @traces.note(event, game.mother)
    if event is :hatched(slot) { @chicks.push(Chick { slot, hatched_at: @seconds }) }
  }
}

pub fn Picture.draw(self, pen: Pen, game: Season, stage: Stage, shows_guides: Bool = true) {
  frame = @camera.frame(stage)
  pen.line_cap = :round
  pen.line_join = :round
  pen.save()
  pen.translate(stage.middle.x, stage.middle.y)
  pen.scale(frame.scale, frame.scale)
  pen.translate(-frame.focus.x, -frame.focus.y)
  @draw_land(pen, game, frame)
  guides.draw_landing(pen, game, @seconds)
  @draw_animals(pen, game, frame)
  light.draw_sky(pen, game.now, game.mother.place)
  @draw_chicks(pen, light.shadow_at(game.now))
  light.draw_fireflies(pen, frame, game.now, @seconds)
  if game.now == calendar.season_length { light.draw_rain(pen, frame, @seconds) }
  guides.draw_warmth(pen, game)
  @traces.draw_captions(pen)
  pen.restore()
  if not shows_guides { return }
  guides.draw_name_tags(pen, game, frame)
  signposts.draw_signposts(pen, game, frame)
}

fn Picture.draw_land(self, pen: Pen, game: Season, frame: Frame) {
  shadow = light.shadow_at(game.now)
  ground.draw_sand(pen, frame)
  @traces.draw_footprints(pen)
  if frame.shows(plane.origin, 120.0) { nest.draw_nest(pen, game.clutch, shadow, @seconds) }
  for boulder in game.land.boulders {
    if frame.shows(boulder.place, 80.0) { scenery.draw_boulder(pen, boulder, shadow) }
  }

  for thicket in game.land.thickets {
    if frame.shows(thicket.place, 100.0) { scenery.draw_thicket(pen, thicket, shadow, @seconds) }
  }

  ground.draw_cliffs(pen, frame, shadow)
}

fn Picture.draw_animals(self, pen: Pen, game: Season, frame: Frame) {
  shadow = light.shadow_at(game.now)
  for one in game.prey {
    if frame.shows(one.place, 50.0) { animals.draw_prey(pen, one, shadow) }
  }

  if game.thief is some(raider) { animals.draw_thief(pen, raider, @seconds) }
  @traces.draw_puffs(pen)
  mother.draw_mother(pen, game.mother, @posture, shadow, @seconds)
}

// They're drawn after the night has been, so that a hatching shows in the dark.
fn Picture.draw_chicks(self, pen: Pen, shadow: Point) {
  for chick in @chicks {
    animals.draw_chick(pen, chick.slot, @seconds - chick.hatched_at, shadow)
  }
}
