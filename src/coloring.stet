// All that's drawn differently on a terminal with no colour.
//
// With colour, a cell shows two pixels, as the colours of a half block and of its background. With
// none, only the glyph is seen, so a pixel is just filled or blank. Three things differ as a
// result:
// 1. A plank or a boot is always filled. Any other ink is left blank below a different one in the
//    same cell. That gives the shapes their detail, but would make holes in the deck.
// 2. A crest or a trough of the swell is a thin line. Half a cell of water would look like a plank.
// 3. The tanks don't show the swell. They turn dark at the still waterline, which is between two
//    cells, since a change of ink inside a cell would cut a hole in the drum.
import colors { ColorSupport }
import extra/tui { Style }
import ./inks { Ink }

pub table Coloring | tanks_show_swell: Bool {
  color            | true
  no_color         | false
}

pub table for_palette(palette: ColorSupport) -> Coloring {
  :plain or :no_color                => :no_color
  :ansi16 or :ansi256 or :true_color => :color
}

// Whether a pixel of this ink reads rightly with no colour. A plank or a boot has to be filled, the
// sky and the water have to be blank, and anything else may be either.
spec fn is_legible_without_color(ink: Ink, is_filled: Bool) -> Bool {
  match ink {
    :planks | :wet_planks | :boot | :wet_boot => is_filled
    :sky | :cloud | :surface | :shallows | :water => not is_filled
    else => true
  }
}

// Returns the glyph and the style of the cell that holds these two pixels.
pub fn Coloring.cell(self, upper: Ink, lower: Ink) -> (Str, Style) {
  claim if self is :no_color {
    is_legible_without_color(upper, is_filled: result.0 is "▀" | "█")
      and is_legible_without_color(lower, is_filled: result.0 is "▄" | "█")
  }

  match self {
    :color => cell_with_color(upper, lower)
    :no_color => cell_without_color(upper, lower)
  }
}

// This is at the very top of its cell, so that even with no colour a wet deck is below it.
const still_waterline = "▔"

fn cell_with_color(upper: Ink, lower: Ink) -> (Str, Style) {
  if not upper.is_backdrop {
    (if upper == lower { "█" } else { "▀" }, inked(upper, on: lower))
  } else if not lower.is_backdrop or lower is :surface {
    ("▄", inked(lower, on: upper))
  } else {
    (if upper is :surface { still_waterline } else { " " }, inked(:navy, on: upper))
  }
}

// The style still names colours, which the screen library leaves out.
fn cell_without_color(upper: Ink, lower: Ink) -> (Str, Style) {
  if not upper.is_backdrop {
    is_solid = upper == lower or lower is :planks | :wet_planks | :boot | :wet_boot
    (if is_solid { "█" } else { "▀" }, inked(upper, on: lower))
  } else if not lower.is_backdrop or lower is :surface {
    (if lower is :surface { "─" } else { "▄" }, inked(lower, on: upper))
  } else {
    (if upper is :surface { still_waterline } else { " " }, inked(:navy, on: upper))
  }
}

fn inked(ink: Ink, on: Ink) -> Style { Style { color: ink.color(), background: on.color() } }
