// A picture made of square pixels, two to each of the terminal's cells.
import extra/tui { Color, Frame, Style }

// `code` is one of the terminal's 256 colours. A backdrop is drawn as a cell's background, so that
// everything else still has a shape on a terminal with no colour. `surface` is the top pixel of the
// shallows.
pub table Ink | code: u8 | is_backdrop: Bool {
  sky         | 117      | true
  cloud       | 153      | true
  surface     | 31       | true
  shallows    | 31       | true
  water       | 25       | true
  sunken      | 60       | false
  foam        | 231      | false
  grass       | 70       | false
  earth       | 95       | false
  planks      | 130      | false
  wet_planks  | 203      | false
  tank        | 243      | false
  boot        | 16       | false
  wet_boot    | 27       | false
  black       | 235      | false
  white       | 255      | false
  skin        | 216      | false
  brown       | 94       | false
  gold        | 220      | false
  mustard     | 178      | false
  red         | 160      | false
  navy        | 19       | false
  green       | 28       | false
  pink        | 199      | false
  purple      | 92       | false
  stone       | 246      | false
}

pub fn Ink.color(self) -> Color { :numbered(@code) }

pub type Picture { pub readonly width: Size, pub readonly has_color: Bool, pixels: List<List<Ink>> }
  claim every row in @pixels { row.size == @width }

pub spec fn Picture.height(self) -> Int { @pixels.size }

// This is none outside the picture.
pub spec fn Picture.ink_at(self, x: Int, y: Int) -> Ink? {
  if 0 <= y < @pixels.size and 0 <= x < @width { @pixels[y][x] } else { none }
}

// `rows` counts cells, so the picture is twice as many pixels tall.
pub fn Picture.new(width: Size, rows: Size, ink: Ink, has_color: Bool) -> Picture {
  Picture { width, has_color, pixels: List.filled(2 * rows, List.filled(width, ink)) }
}

// Ignores a pixel that's outside the picture.
pub fn Picture.paint(edit self, x: Int, y: Int, ink: Ink) {
  if 0 <= y < @pixels.size and 0 <= x < @width { @pixels[y][x] = ink }
}

pub fn Picture.paint_down(edit self, x: Int, top: Int, end: Int, ink: Ink) {
  for y in top..end { @paint(x, y, ink) }
}

spec fn suits(ink: Ink, is_filled: Bool) -> Bool {
  match ink {
    :planks | :wet_planks | :boot | :wet_boot => is_filled
    :sky | :cloud | :surface | :shallows | :water => not is_filled
    else => true
  }
}

fn Picture.cell(self, upper: Ink, lower: Ink) -> (Str, Style) {
  // Without colour only the glyph is seen. A plank or a boot fills its half of the cell, whatever
  // is in the other half, and the sky and the water never do.
  claim if not @has_color {
    suits(upper, is_filled: result.0 is "▀" | "█")
      and suits(lower, is_filled: result.0 is "▄" | "█")
  }

  if upper.is_backdrop and lower.is_backdrop and lower is not :surface {
    // The line is at the very top of its cell, so that even without colour a wet deck is below it.
    return (if upper is :surface { "▔" } else { " " }, backdrop_style(upper))
  }

  if upper.is_backdrop {
    // Without colour, half a cell of water would look just like a plank.
    glyph = if lower is :surface and not @has_color { "─" } else { "▄" }
    return (glyph, Style { color: lower.color(), background: upper.color() })
  }

  // Without colour, the lower of two inks isn't seen. That gives most shapes their detail, but
  // would make a hole of a plank or a boot.
  is_solid =
    upper == lower or (not @has_color and lower is :planks | :wet_planks | :boot | :wet_boot)
  (if is_solid { "█" } else { "▀" }, Style { color: upper.color(), background: lower.color() })
}

fn backdrop_style(ink: Ink) -> Style { Style { color: Ink.navy.color(), background: ink.color() } }

// Draws the picture from this row of the frame down.
pub fn Picture.put(self, edit frame: Frame, top: Int) {
  for row in 0..@pixels.size / 2 {
    for x in 0..@width {
      (glyph, style) = @cell(@pixels[2 * row][x], @pixels[2 * row + 1][x])
      frame.put(x, top + row, glyph, style)
    }
  }
}

test "without colour, shapes stand out from the sky and the waterline is marked" {
  var picture = Picture.new(4, 2, :sky, has_color: false), frame = Frame.new((4, 2))
  picture.paint(0, 0, :red)
  picture.paint(1, 1, :red)
  picture.paint_down(2, -5, 9, :tank)
  picture.paint(3, 2, :surface)
  picture.paint(4, 0, :red)
  picture.put(edit frame, 0)
  expect frame.text().lines() == ["▀▄█", "  █▔"]
}

test "a surface in the middle of a cell is a line without colour, and never hides a plank" {
  (has_color, expected) = each((true, "▄▀▄"), (false, "─▀▄"))
  var picture = Picture.new(3, 1, :sky, has_color), frame = Frame.new((3, 1))
  for x in 0..3 { picture.paint(x, 1, :surface) }
  picture.paint(1, 0, :planks)
  picture.paint(2, 1, :wet_planks)
  picture.put(edit frame, 0)
  expect frame.text().lines() == [expected]
}
