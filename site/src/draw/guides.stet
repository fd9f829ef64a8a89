// What's drawn over the nest to help her dock: where her feathers will fall, and on which eggs.
import browser
import ../rules/egg { Condition, Cover, Egg }
import ../rules/feathers { Pose }
import ../rules/outlook { Outlook }
import ../rules/plane { Point, origin, point }
import ../rules/ring { Slot, laid }
import ../rules/season { Season }
import ./camera { Frame }
import ./mother { add_fan }
import ./shapes { Pen, add_circle, faded, fill, glow, label, oval, ramp, stroke, wave }
import ./stage

pub table color_of(condition: Condition) -> Literal {
  :growing  => "#ffc861"
  :resting  => "#e4dccb"
  :chilling => "#8fcbff"
}

pub fn draw_landing(pen: Pen, game: Season, seconds: F64) {
  if game.mother.is_sitting() { return }
  faded(pen, ramp(game.mother.place.length(), 380.0, 280.0), () => {
    draw_outline(pen, game.mother.landing_pose())
    pen.begin_path()
    add_circle(pen, origin, ring.center_radius)
    stroke(pen, if game.mother.is_in_center() { "#7dffa8" } else { "#fffaf0" }, 2.0)
    if game.mother.is_rushing_the_nest() {
      pen.begin_path()
      add_circle(pen, origin, ring.mound_radius + 3.0)
      stroke(pen, "#ef3b2c", 5.0 + 1.5 * wave(seconds * 4.0))
    }
  })
}

fn draw_outline(pen: Pen, pose: Pose) {
  pen.save()
  pen.begin_path()
  for fan in pose.fans() { add_fan(pen, fan) }
  fill(pen, "rgb(255 246 220 / 0.26)")
  pen.set_line_dash([4.0, 3.5])
  stroke(pen, "#fffaf0", 1.2)
  pen.restore()
}

// A warm egg glows, even through her feathers.
pub fn draw_warmth(pen: Pen, game: Season) {
  if not game.mother.is_sitting() { return }
  for slot in game.clutch.waiting_slots() {
    one = game.clutch.eggs[slot]
    heat = ramp(F64(one.warmth), F64(egg.growing_warmth), F64(season.fed_warmth))
    glow(pen, ring.place(slot), 17.0, "255 205 110", 0.6 * heat * heat)
    oval(
      pen,
      ring.place(slot),
      ring.egg_half_width,
      ring.egg_half_length,
      "transparent",
      bearing: ring.bearing(slot),
    )
    stroke(pen, color_of(one.condition()), 0.9)
  }
}

// An egg's name, over its cover and its outlook. It's in screen pixels, as is the `size` of its
// lettering.
pub data Tag { place: Point, size: F64 }

pub fn tag_for(slot: Slot, frame: Frame) -> Tag {
  offset = stage.tag_offset(slot, frame.scale, frame.lettering)
  Tag { place: frame.on_screen(origin) + offset, size: frame.lettering }
}

pub fn draw_name_tags(pen: Pen, game: Season, frame: Frame) {
  opacity = ramp(game.mother.place.length(), 330.0, 250.0)
  if opacity == 0.0 { return }
  (covers, outlooks) = (game.mother.landing_pose().covers(), outlook.as_shown(game))
  for slot, one in game.clutch.eggs {
    ahead = outlooks[slot] else continue
    faded(
      pen,
      opacity,
      () => draw_name_tag(pen, tag_for(slot, frame), slot, one, covers[slot], ahead),
    )
  }
}

table ink_for(ahead: Outlook) -> Literal {
  :hatches    => "#7fdca4"
  :freezes(_) => "#6fe3ff"
  :too_late   => "#d9b8ff"
  :frail      => "#ffe14d"
  :safe       => "#fff6e3"
}

fn draw_name_tag(pen: Pen, tag: Tag, slot: Slot, one: Egg, cover: Cover, ahead: Outlook) {
  (line, small) = (point(0.0, tag.size * 1.1), tag.size * 0.9)
  label(pen, ring.names[slot], tag.place - line, tag.size, color_of(one.condition()))
  label(
    pen,
    if cover == 0 { "bare" } else { "{cover}%" },
    tag.place,
    small,
    if egg.is_covered(cover) { "#c8f7cf" } else { "#ffa596" },
  )
  label(pen, outlook.word_for(ahead), tag.place + line, small, ink_for(ahead))
}
