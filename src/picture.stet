// A picture made of square pixels, two to each of the terminal's cells.
import extra/tui { Frame, Style }
import ./coloring { Coloring }
import ./inks { Ink }

pub type Picture {
  pub readonly width: Size,
  pub readonly coloring: Coloring,
  pixels: List<List<Ink>>,
}
  claim every row in @pixels { row.size == @width }

pub spec fn Picture.height(self) -> Int { @pixels.size }

// This is none outside the picture.
pub spec fn Picture.ink_at(self, x: Int, y: Int) -> Ink? {
  if 0 <= y < @pixels.size and 0 <= x < @width { @pixels[y][x] } else { none }
}

// `rows` counts cells, so the picture is twice as many pixels tall.
pub fn Picture.new(width: Size, rows: Size, ink: Ink, coloring: Coloring) -> Picture {
  Picture { width, coloring, pixels: List.filled(2 * rows, List.filled(width, ink)) }
}

// Ignores a pixel that's outside the picture.
pub fn Picture.paint(edit self, x: Int, y: Int, ink: Ink) {
  if 0 <= y < @pixels.size and 0 <= x < @width { @pixels[y][x] = ink }
}

pub fn Picture.paint_down(edit self, x: Int, top: Int, end: Int, ink: Ink) {
  for y in top..end { @paint(x, y, ink) }
}

// Draws the picture from this row of the frame down.
pub fn Picture.put(self, edit frame: Frame, top: Int) {
  for row in 0..@pixels.size / 2 {
    frame.put(0, top + row, "", Style {})
    for x in 0..@width {
      (glyph, style) = @coloring.cell(@pixels[2 * row][x], @pixels[2 * row + 1][x])
      frame.append(glyph, style)
    }
  }
}

test "without colour, shapes stand out from the sky and the waterline is marked" {
  var picture = Picture.new(4, 2, :sky, :no_color), frame = Frame.new((4, 2))
  picture.paint(0, 0, :red)
  picture.paint(1, 1, :red)
  picture.paint_down(2, -5, 9, :tank)
  picture.paint(3, 2, :surface)
  picture.paint(4, 0, :red)
  picture.put(edit frame, 0)
  expect frame.text().lines() == ["▀▄█", "  █▔"]
}

test "a surface in the middle of a cell is a line without colour, and never hides a plank" {
  (coloring, expected) = each((Coloring.color, "▄▀▄"), (Coloring.no_color, "─▀▄"))
  var picture = Picture.new(3, 1, :sky, coloring), frame = Frame.new((3, 1))
  for x in 0..3 { picture.paint(x, 1, :surface) }
  picture.paint(1, 0, :planks)
  picture.paint(2, 1, :wet_planks)
  picture.put(edit frame, 0)
  expect frame.text().lines() == [expected]
}
