// Reads a number off the canvas. The font is the machine's own, so each digit is taken to be
// whichever of these rough shapes it's most like.
import test_tabs { TestColor }
import ../geometry/plane { Point }
import ./scan { Scan }

pub const pad_ink = TestColor { r: 26, g: 16, b: 48 }
pub const bead_ink = TestColor { r: 58, g: 37, b: 0 }

const shape_width = 5
const shape_height = 7

// The digits 1 and 5 have two each, since they differ most from font to font.
const digits = "011234556789"

const shapes: List<Text> = [
  ".###. ###.. ..### ####. ####. ...#. ##### ##### .###. ##### .###. .###.",
  "##.## ..#.. ##### ...## ...## ..##. ##... ##... ##... ...## ##.## ##.##",
  "##.## ..#.. ...## ...## ...## .#.#. ####. ##... ##... ...#. ##.## ##.##",
  "##.## ..#.. ...## ..##. .###. #..#. ...## ##### ##### ..##. .###. ##.##",
  "##.## ..#.. ...## .##.. ...## ##### ...## ...## ##.## ..#.. ##.## .####",
  "##.## ..#.. ...## ##... ...## ...#. ...## #..## ##.## .##.. ##.## ...##",
  ".###. ##### ...## ##### ####. ...#. ####. .###. .###. .##.. .###. .###.",
]

// The points that are looked at, across and down.
const columns = 40
const rows = 24

// The digits that are written in this ink, on a circle in the disk.
pub fn digits_on(scan: Scan, center: Point, radius: F64, ink: TestColor) -> Text {
  inked = List.filled_by(columns, column => {
    List.filled_by(rows, row => {
      offset = Point { x: F64(column - columns / 2), y: F64(row - rows / 2) } / 22.0
      is_like(scan.color_at(center + offset * radius), ink)
    })
  })

  var text = "", start = 0
  for at, column in inked {
    if column.has(true) { continue }
    if start < at { text.push(digit_of(inked[start..at])) }
    start = at + 1
  }

  text
}

fn is_like(color: TestColor, ink: TestColor) -> Bool {
  (color.r - ink.r).abs() + (color.g - ink.g).abs() + (color.b - ink.b).abs() < 30
}

fn digit_of(glyph: [List<Bool>]) -> u8 {
  used = List.filled_by(rows, row => row).filter(row => glyph.any(column => column[row]))
  var misses = List.filled(digits.size, 0)
  for x, column in glyph {
    for y, row in used {
      line = shapes[(2 * y + 1) * shape_height / (2 * used.size)]
      across = (2 * x + 1) * shape_width / (2 * glyph.size)
      for shape, edit count in misses {
        if (line[shape * (shape_width + 1) + across] == '#') != column[row] { count += 1 }
      }
    }
  }

  digits[misses.find_where(count => count == misses.min()) else panic("there are shapes")]
}
