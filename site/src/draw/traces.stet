// What she leaves behind her for a moment: footprints, dust, and a word for each meal.
import browser
import ../rules/plane { Point, along, point }
import ../rules/ring
import ../rules/runner { Runner }
import ../rules/season { Event }
import ./animals
import ./shapes { Pen, add_line, disc, faded, noise, stroke }

type Mark = footprint(bearing: F64) | puff(drift: Point, color: Text) | caption(text: Text)

table lifetime(mark: Mark) -> F64 {
  :footprint(_) => 7.0
  :puff(_, _)   => 0.7
  :caption(_)   => 1.4
}

data Trace { mark: Mark, place: Point, age: F64 = 0.0 }

fn Trace.strength(self) -> F64 { 1.0 - @age / lifetime(@mark) }

const dust = "#f8e2b8"

pub type Traces { all: List<Trace> = [], steps: Int = 0, made: Int = 0 }

pub fn Traces.new() -> Traces { Traces {} }

pub fn Traces.follow(edit self, mother: Runner, strides: F64, seconds: F64) {
  for edit trace in @all { trace.age += seconds }
  @all.retain(trace => trace.strength() > 0.0)

  steps = (strides * 2.0).to_int_clamped()
  if steps == @steps or mother.is_on_mound() { return }
  @steps = steps
  foot = mother.place + along(mother.heading() + 90.0, if steps % 2 == 0 { 9.0 } else { -9.0 })
  @all.push(Trace { mark: :footprint(mother.heading()), place: foot })
  if mother.speed > runner.safe_speed { @burst(foot, 2, dust) }
}

pub fn Traces.note(edit self, event: Event, mother: Runner) {
  match event {
    :leaped | :landed => @burst(mother.place, 9, dust)
    :ate(kind, place) => {
      @burst(place, 7, animals.color_of(kind))
      @all.push(Trace { mark: :caption("{kind.label} +{kind.hours} h"), place })
    }
    :cracked(slot) | :lost(slot) => @burst(ring.place(slot), 8, "#70706c")
    :hatched(slot) => @burst(ring.place(slot), 14, "#fff6c8")
    else => {}
  }
}

fn Traces.burst(edit self, place: Point, count: Int, color: Str) {
  for _ in 0..count {
    @made = (@made + 1) % 1000
    drift = along(360.0 * noise(@made, 0), 20.0 + F64(count) * 6.0 * noise(@made, 1))
    @all.push(Trace { mark: :puff(drift, color), place })
  }
}

pub fn Traces.draw_footprints(self, pen: Pen) {
  for trace in @all {
    :footprint(bearing) = trace.mark else continue
    pen.begin_path()
    for toe in [-32.0, 0.0, 32.0] {
      add_line(pen, [trace.place, trace.place + along(bearing + toe, 8.0)])
    }

    faded(pen, trace.strength(), () => stroke(pen, "rgb(140 78 44 / 0.55)", 2.0))
  }
}

pub fn Traces.draw_puffs(self, pen: Pen) {
  for trace in @all {
    :puff(drift, color) = trace.mark else continue
    place = trace.place + drift * trace.age.sqrt() * 0.7
    faded(pen, 0.7 * trace.strength(), () => disc(pen, place, 2.5 + 6.0 * trace.age, color))
  }
}

pub fn Traces.draw_captions(self, pen: Pen) {
  for trace in @all {
    :caption(text) = trace.mark else continue
    place = trace.place - point(0.0, 26.0 + 26.0 * trace.age)
    faded(
      pen,
      min(trace.strength() * 3.0, 1.0),
      () => shapes.label(pen, text, place, 16.0, "#fff6dc"),
    )
  }
}
