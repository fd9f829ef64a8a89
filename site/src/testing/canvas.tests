// Reads the canvas, by its colors.
import page { Rect }
import test_tabs { BoundingBox, BrowserTab, TestColor, css }
import ../draw/camera { Camera }
import ../draw/guides
import ../draw/stage { Stage }
import ../rules/plane { Point, point }
import ../rules/ring { Slot }

// What the page fits the nest into, as the window is now.
pub fn stage_of(tab: BrowserTab) -> Stage {
  (canvas, clear) = (tab.bounding_box(css("canvas")), tab.bounding_box(css(".stage")))
  Stage(point(canvas.width, canvas.height), rect_of(clear), panels_of(tab).map(box => rect_of(box)))
}

pub fn panels_of(tab: BrowserTab) -> List<BoundingBox> {
  tab.bounding_boxes(css(".instruments .panel, .instruments button"))
}

fn rect_of(box: BoundingBox) -> Rect {
  Rect { x: box.x, y: box.y, width: box.width, height: box.height }
}

// The color of a place on the ground, while the camera is on the nest.
pub fn color_on_nest(tab: BrowserTab, place: Point) -> TestColor {
  spot = Camera {}.frame(stage_of(tab)).on_screen(place)
  tab.color_at(css("canvas"), spot.x, spot.y)
}

// Whether the canvas has this color anywhere in a box, whatever lies over it.
pub fn has_color(tab: BrowserTab, box: BoundingBox, color: TestColor) -> Bool {
  for down in 0..box.height.to_int_clamped() by 3 {
    for across in 0..box.width.to_int_clamped() by 2 {
      if tab.color_at(css("canvas"), box.x + F64(across), box.y + F64(down)) == color {
        return true
      }
    }
  }

  false
}

// Whether a panel lies over this color.
pub fn hides(tab: BrowserTab, panel: Str, color: TestColor) -> Bool {
  has_color(tab, tab.bounding_box(css(panel)), color)
}

// The colors along the middle of one of a tag's lines, which are -1, 0 and 1 from the top.
fn colors_on_tag(tab: BrowserTab, slot: Slot, line: F64) -> List<TestColor> {
  tag = guides.tag_for(slot, Camera {}.frame(stage_of(tab)))
  List.filled_by(24, i => {
    spot = tag.place + point(F64(i - 12) / 12.0, 1.1 * line) * tag.size
    tab.color_at(css("canvas"), spot.x, spot.y)
  })
}

// Whether an egg's tag gives its cover in green, as it does from 50%.
pub fn is_cover_green(tab: BrowserTab, slot: Slot) -> Bool {
  colors_on_tag(tab, slot, 0.0).any(color => color.g > color.r + 10)
}

const inks: List<(Text, TestColor)> = [
  ("hatches", TestColor { r: 0x7f, g: 0xdc, b: 0xa4, a: 255 }),
  ("freezes", TestColor { r: 0x6f, g: 0xe3, b: 0xff, a: 255 }),
  ("too late", TestColor { r: 0xd9, g: 0xb8, b: 0xff, a: 255 }),
  ("frail", TestColor { r: 0xff, g: 0xe1, b: 0x4d, a: 255 }),
  ("safe", TestColor { r: 0xff, g: 0xf6, b: 0xe3, a: 255 }),
]

// The outlook on each tag round the ring, told by its ink, or "-" where there's no tag.
pub fn tag_words(tab: BrowserTab) -> Text {
  words = List.filled_by(ring.laid, slot => {
    colors = colors_on_tag(tab, slot, 1.0)
    inks.first_where(((_, ink)) => colors.has(ink))?.0 else "-"
  })

  words.join(" ")
}
