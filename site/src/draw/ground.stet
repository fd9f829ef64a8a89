// The sand, and the red cliffs around it.
import browser
import math
import ../rules/plane { Point, along, point }
import ../rules/ring
import ../rules/scrub
import ./camera { Cell, Frame }
import ./shapes { Pen, add_circle, add_line, fill, noise, stroke }

pub fn draw_sand(pen: Pen, frame: Frame) {
  pen.fill_style = "#e0a868"
  shapes.flood(pen)
  draw_drifts(pen, frame.cells(310.0), "rgb(240 198 138 / 0.42)")
  draw_drifts(pen, frame.cells(230.0), "rgb(203 132 78 / 0.2)")
  draw_ripples(pen, frame.cells(120.0))
  draw_pebbles(pen, frame.cells(58.0))
  draw_tufts(pen, frame.cells(135.0))
}

fn draw_drifts(pen: Pen, cells: [Cell], color: Str) {
  pen.begin_path()
  for cell in cells {
    (length, width) = (100.0 + 110.0 * cell.noise(2), 34.0 + 44.0 * cell.noise(3))
    start = cell.spot + along(70.0, length)
    pen.move_to(start.x, start.y)
    pen.ellipse(cell.spot.x, cell.spot.y, length, width, (-20.0).to_radians(), 0, math.tau)
  }

  fill(pen, color)
}

// The wind has left its marks all leaning the same way.
fn draw_ripples(pen: Pen, cells: [Cell]) {
  pen.begin_path()
  for cell in cells {
    for i in 0..3 {
      (x, y) = (cell.spot.x + F64(i) * 9.0, cell.spot.y + F64(i) * 9.0)
      half = 16.0 + 22.0 * cell.noise(4 + i)
      pen.move_to(x - half, y + half * 0.36)
      pen.bezier_curve_to(x - 6.0, y - 8.0, x + 6.0, y + 6.0, x + half, y - half * 0.36)
    }
  }

  stroke(pen, "rgb(168 100 56 / 0.22)", 1.4)
}

fn draw_pebbles(pen: Pen, cells: [Cell]) {
  for salt, color in ["#b97b4c", "#f3d6a4"] {
    pen.begin_path()
    for cell in cells {
      offset = point(cell.noise(7 + salt), cell.noise(9 + salt)) * 40.0
      add_circle(pen, cell.spot + offset, 0.6 + 1.9 * cell.noise(11 + salt).powi(2))
    }

    fill(pen, color)
  }
}

fn draw_tufts(pen: Pen, cells: [Cell]) {
  pen.begin_path()
  for cell in cells {
    if cell.spot.length() < ring.mound_radius + 50.0 { continue }
    for blade in 0..7 {
      tip = along(F64(blade) * 51.0 + 90.0 * cell.noise(13), 5.0 + 8.0 * cell.noise(14 + blade))
      add_line(pen, [cell.spot, cell.spot + tip])
    }
  }

  stroke(pen, "#8f8d48", 1.3)
}

const strata = ["#9c4526", "#bb5a2e", "#a94c28", "#cf7040", "#b85a32", "#dc8750"]

pub fn draw_cliffs(pen: Pen, frame: Frame, shadow: Point) {
  if frame.center().length() + frame.reach().length() < scrub.radius - 40.0 { return }
  draw_ledge(pen, 0, shadow * 2.0, "rgb(84 36 22 / 0.28)")
  for level, color in strata { draw_ledge(pen, level, plane.origin, color) }
}

// Fills everything outside a ragged circle.
fn draw_ledge(pen: Pen, level: Int, offset: Point, color: Str) {
  pen.begin_path()
  shapes.add_everywhere(pen)
  add_line(pen, List.filled_by(144, i => {
    ragged = noise(i, level) * (14.0 + 5.0 * F64(level))
    offset
      + along(F64(i) * 2.5, scrub.radius + F64(level * level) * 5.0 + F64(level) * 16.0 + ragged)
  }))

  pen.fill_style = color
  pen.fill(:evenodd)
}
