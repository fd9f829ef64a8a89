// Which part of the ground is on the screen. It pulls back for a sprint, and closes in on the nest.
import ../rules/plane { Point, origin, point }
import ../rules/ring
import ../rules/runner { Runner, sprint_speed }
import ./shapes { mix, noise, ramp }
import ./stage { Stage, lettering_at, nest_span, shorter_side }

// How much ground fits across the shorter side of the screen.
const walking_span = 640.0
const sprinting_span = 800.0

pub data Camera { center: Point = origin, span: F64 = nest_span }

pub fn Camera.follow(edit self, mother: Runner, seconds: F64) {
  away = ramp(mother.place.length(), 60.0, 340.0)
  center =
    mother.place * ramp(mother.place.length(), 20.0, 260.0) + mother.velocity() * (0.5 * away)
  span = mix(nest_span, mix(walking_span, sprinting_span, mother.speed / sprint_speed), away)
  @glide(center, span, seconds)

  // However fast she comes home, it's there by the time she is, so that the tags are in place.
  leash = 3.0 * max(mother.place.length() - ring.center_radius, 0.0)
  if @center.length() > leash { @center = @center.normalize_or_zero() * leash }
}

pub fn Camera.go_home(edit self, seconds: F64) { @glide(origin, nest_span * 0.8, seconds) }

fn Camera.glide(edit self, center: Point, span: F64, seconds: F64) {
  @center = @center.mix(center, 1.0 - (-4.0 * seconds).exp())
  @span = mix(@span, span, 1.0 - (-2.6 * seconds).exp())
}

// The camera's view of a stage. `focus` is the ground at the middle of the stage, and `lettering`
// is the size of the name tags' letters.
pub data Frame { stage: Stage, focus: Point, scale: F64, lettering: F64 }

pub fn Camera.frame(self, stage: Stage) -> Frame {
  full_scale = shorter_side(stage.size) / @span
  Frame {
    stage,
    focus: @center,
    scale: min(full_scale, stage.nest_scale * max(nest_span / @span, 1.0)),
    lettering: lettering_at(full_scale),
  }
}

pub fn Frame.on_screen(self, place: Point) -> Point { (place - @focus) * @scale + @stage.middle }

// The ground at the middle of the screen.
pub fn Frame.center(self) -> Point { @focus + (@stage.size / 2.0 - @stage.middle) / @scale }

// Half the width and half the height of the ground that shows.
pub fn Frame.reach(self) -> Point { @stage.size / (2.0 * @scale) }

pub fn Frame.shows(self, place: Point, margin: F64) -> Bool {
  (offset, reach) = ((place - @center()).abs(), @reach())
  offset.x < reach.x + margin and offset.y < reach.y + margin
}

// A square of ground, with a spot somewhere in it for a pebble or a tuft.
pub data Cell { column: Int, row: Int, spot: Point }

pub fn Cell.noise(self, salt: Int) -> F64 { noise(@column, @row, salt: salt) }

// The squares of this size that show, or nearly do.
pub fn Frame.cells(self, size: F64) -> List<Cell> {
  (first, last) = ((@center() - @reach()) / size, (@center() + @reach()) / size)
  var cells = List<Cell>()
  for row in first.y.floor().to_int_clamped() - 1..=last.y.ceil().to_int_clamped() {
    for column in first.x.floor().to_int_clamped() - 1..=last.x.ceil().to_int_clamped() {
      jitter = point(noise(column, row), noise(row, column, salt: 1))
      cells.push(Cell { column, row, spot: (point(F64(column), F64(row)) + jitter) * size })
    }
  }

  cells
}

test "she stays on the screen all through a sprint, even on a square one" {
  var mother = Runner(origin, 90), camera = Camera {}
  for tick in 0..600 {
    mother.tick(
      runner.Controls { run: true, turn: if 200 < tick < 320 { 1 } else { 0 } },
      runner.Going {},
    )
    camera.follow(mother, runner.tick_seconds)
    expect camera.frame(Stage.bare(point(400.0, 400.0))).shows(mother.place, -50.0)
  }
}
