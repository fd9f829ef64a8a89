// Where the name tags and the signs lie, and whether anything is in their way.
import test_tabs { BoundingBox }
import ../draw/camera { Camera, Frame }
import ../draw/guides
import ../draw/signposts { Sign }
import ../draw/stage { Stage }
import ../rules/plane { Point, along, origin }
import ../rules/ring

pub fn box_round(middle: Point, width: F64, height: F64) -> BoundingBox {
  BoundingBox { x: middle.x - width / 2.0, y: middle.y - height / 2.0, width, height }
}

pub fn is_clear(box: BoundingBox, others: [BoundingBox], screen: Point) -> Bool {
  0.0 <= box.x <= screen.x - box.width
    and 0.0 <= box.y <= screen.y - box.height
    and not others.any(other => other.overlaps(box))
}

// How wide each egg's name is, for lettering of size 1, in DejaVu Sans Bold. That's wider than the
// usual system fonts. The widest outlook, "hatches", is 4.0 in its smaller lettering.
const name_widths = [3.70, 2.72, 2.40, 2.93, 3.61, 2.57, 2.14, 2.77, 1.80, 3.53, 1.60, 3.04]

// Each includes the dark edge of its letters.
pub fn tag_boxes(frame: Frame) -> List<BoundingBox> {
  List.filled_by(12, slot => {
    tag = guides.tag_for(slot, frame)
    box_round(tag.place, (max(name_widths[slot], 4.0) + 0.26) * tag.size, 3.46 * tag.size)
  })
}

// Points all round a sign's rim, and along its tip.
pub fn outline(sign: Sign) -> List<Point> {
  List.filled_by(24, i => sign.place + along(15.0 * F64(i), sign.radius + 1.0))
    + [0.6, 0.8, 1.0].map(
      part => sign.place + along(sign.bearing, part * (1.5 * sign.radius + 5.0))
    )
}

pub fn shows_whole(sign: Sign, others: [BoundingBox], screen: Point) -> Bool {
  outline(sign).all(spot => is_clear(box_round(spot, 0.01, 0.01), others, screen))
}

// What can't be read in the center, with the thief on any side.
pub fn faults_in_center(frame: Frame, panels: [BoundingBox]) -> List<Text> {
  var faults = List<Text>()
  tags = tag_boxes(frame)
  for slot, tag in tags {
    if not is_clear(tag, panels + tags[..slot], frame.stage.size) { faults.push(ring.names[slot]) }
  }

  for bearing in 0..360 by 5 {
    sign = signposts.thief_sign(frame, along(F64(bearing), 2000.0)) else panic("it's far off")
    if not shows_whole(sign, panels + tags, frame.stage.size) { faults.push("thief at {bearing}°") }
  }

  faults
}

// The camera when the nest is at this spot on the screen.
pub fn with_nest_at(spot: Point, stage: Stage) -> Frame {
  frame = Camera { span: 640.0 }.frame(stage)
  Frame { ..frame, focus: (stage.middle - spot) / frame.scale }
}

// Whether there's a sign for home, and one for a thief that's right at the nest.
pub fn signs_shown(frame: Frame) -> (Bool, Bool) {
  (signposts.home_sign(frame) is not none, signposts.thief_sign(frame, origin) is not none)
}
