// The inks that a picture is painted with.
import extra/tui { Color }

// `code` is one of the terminal's 256 colours. A backdrop is drawn as a cell's background, so that
// everything else still has a shape on a terminal with no colour.
//
// `surface` is the top pixel of the `shallows`, and has the same colour. It's an ink of its own
// because a cell sees only its two pixels, and has to know where to draw the waterline.
pub table Ink | code: u8 | is_backdrop: Bool {
  sky         | 117      | true
  cloud       | 153      | true
  surface     | 31       | true
  shallows    | 31       | true
  water       | 25       | true
  sunken      | 60       | false
  foam        | 231      | false
  grass       | 70       | false
  earth       | 95       | false
  planks      | 130      | false
  wet_planks  | 203      | false
  tank        | 243      | false
  boot        | 16       | false
  wet_boot    | 27       | false
  black       | 235      | false
  white       | 255      | false
  skin        | 216      | false
  brown       | 94       | false
  gold        | 220      | false
  mustard     | 178      | false
  red         | 160      | false
  navy        | 19       | false
  green       | 28       | false
  pink        | 199      | false
  purple      | 92       | false
  stone       | 246      | false
}

pub fn Ink.color(self) -> Color { :numbered(@code) }
