import test_tabs { BoundingBox, TestColor, wait }
import ./camera { Camera }
import ../testing/canvas { has_color, hides, panels_of, stage_of, tag_words }
import ../testing/overlaps { faults_in_center, tag_boxes }
import ../testing/seasons { idle_until, third_night_tags, time_on }
import ../testing/tabs { carry_on, start_on_phone }

with test_tabs

const name_color = TestColor { r: 0xff, g: 0xc8, b: 0x61, a: 255 }
const bare_color = TestColor { r: 0xff, g: 0xa5, b: 0x96, a: 255 }
const covered_color = TestColor { r: 0xc8, g: 0xf7, b: 0xcf, a: 255 }

test "on a phone, neither the dial nor the hint lies over an egg's name" {
  set_time_limit(120s)
  (width, height, panel) = each((390, 664, ".dial"), (320, 568, ".dial"), (667, 375, ".hint"))
  tab = start_on_phone()
  tab.resize(width, height)
  tab.tap("Run")
  wait(500ms)
  expect not hides(tab, panel, name_color)
}

test "on a phone, all twelve tags are drawn where they're meant to be, Amber bare and Clay covered" {
  set_time_limit(120s)
  (width, height) = each((390, 664), (320, 568), (667, 375))
  tab = start_on_phone()
  tab.resize(width, height, pixel_ratio: 2.0)
  tab.tap("Run")
  wait(500ms)
  tags = tag_boxes(Camera {}.frame(stage_of(tab)))
  expect tags.all(tag => has_color(tab, tag, name_color))
  expect has_color(tab, tags[0], bare_color) and has_color(tab, tags[2], covered_color)
}

test "on the smallest phone, either way up, all three lines of every tag are drawn in the clear" {
  set_time_limit(120s)
  (width, height) = each((320, 568), (568, 320))
  tab = carry_on(idle_until(time_on(3, 15)), has_touch: true)
  tab.resize(width, height, pixel_ratio: 2.0)
  tab.click("Resume")
  wait(250ms)
  frame = Camera {}.frame(stage_of(tab))
  panels = panels_of(tab)
  expect faults_in_center(frame, panels) == []
  for slot, tag in tag_boxes(frame) {
    third = tag.height / 3.0
    cover_color = if slot is 2 | 3 | 5 | 6 | 8 | 9 { covered_color } else { bare_color }
    expect has_color(tab, BoundingBox { ..tag, height: third }, name_color)
    expect has_color(tab, BoundingBox { ..tag, y: tag.y + third, height: third }, cover_color)
  }

  expect tag_words(tab) == third_night_tags
}
