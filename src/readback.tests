// How the tests read a picture back from the characters that a terminal would be sent.
//
// A picture is read as columns, each from the top down. A cell holds two pixels. A thin line is
// finer than that, so a column can also be read in slices, which are each an eighth of a cell.
import colors { ColorSupport }
import extra/tui { Color, Frame, Style }
import ./coloring { Coloring }
import ./inks { Ink }
import ./parade { Parade }
import ./scene

pub const color_palettes: [ColorSupport; 3] = [:true_color, :ansi256, :ansi16]
pub const all_palettes: [ColorSupport; 4] = [:true_color, :ansi256, :ansi16, :no_color]

pub const slices_per_pixel = 4

// A pixel is read by its last slice, which no thin line crosses.
pub const last_slice = slices_per_pixel - 1

// These heights count pixels down from the top of the scene. They're stated apart from scene.stet's
// own, so that a slip there is seen.
pub const scene_height = 28
pub const still_water_y = 20  // The first row that's under still water.
pub const bank_y = 14         // The roadway on a bank, and on an empty deck.

// Level 0 is the first above the water.
pub fn plank_y(level: Int) -> Int { still_water_y - 1 - level }

pub fn boot_y(level: Int) -> Int { plank_y(level) - 1 }

table is_inked(glyph: Char, slice: Int) -> Bool {
  '█' | _     => true
  '▀' | 0..=3 => true
  '▄' | 4..=7 => true
  '▔' | 0     => true
  '─' | 4     => true
  _   | _     => false
}

// Returns the colours of these slices of every cell, as a white on black terminal shows them.
fn read_columns(frame: Frame, slices: [Int]) -> List<List<Color>> {
  var columns = List.filled(frame.columns, List.filled(slices.size * frame.rows, Color.black))
  for row, runs in frame.runs() {
    var x = 0
    for run in runs {
      ink = if run.style.color is :usual { Color.white } else { run.style.color }
      paper = if run.style.background is :usual { Color.black } else { run.style.background }
      for glyph in run.text.chars {
        for at, slice in slices {
          columns[x][slices.size * row + at] = if is_inked(glyph, slice) { ink } else { paper }
        }

        x += 1
      }
    }
  }

  columns
}

pub fn pixels_of(frame: Frame) -> List<List<Color>> {
  read_columns(frame, [last_slice, slices_per_pixel + last_slice])
}

// Returns what a terminal with this palette makes of the frame.
fn on_terminal(frame: Frame, palette: ColorSupport) -> Frame {
  var terminal = tui.Pane.new(frame.columns, frame.rows, 0)
  _ = terminal.push(frame.runs().map(runs => tui.format_runs(runs, palette)).join("\r\n"))
  terminal.frame(0)
}

// Returns the colour that an ink has on a terminal with this palette.
pub fn look_of(ink: Ink, palette: ColorSupport) -> Color {
  var frame = Frame.new((2, 1))
  frame.put(0, 0, "█", Style { color: ink.color() })
  pixels_of(on_terminal(frame, palette))[0][0]
}

pub fn scene_frame(parade: Parade, width: Size, coloring: Coloring) -> Frame {
  var frame = Frame.new((width, scene.rows))
  scene.draw(parade, width, coloring).put(edit frame, 0)
  frame
}

// Returns the scene's pixels, in the inks' own colours.
pub fn scene_pixels(parade: Parade, width: Size) -> List<List<Color>> {
  pixels_of(scene_frame(parade, width, :color))
}

// Returns the scene's slices, on a terminal of 80 columns with this palette.
pub fn scene_slices(parade: Parade, palette: ColorSupport) -> List<List<Color>> {
  seen = on_terminal(scene_frame(parade, 80, coloring.for_palette(palette)), palette)
  read_columns(seen, [0, 1, 2, 3, 4, 5, 6, 7])
}

// Returns just those of the bridge's 60 columns.
pub fn bridge_slices(parade: Parade, palette: ColorSupport) -> List<List<Color>> {
  scene_slices(parade, palette)[scene.bridge_x(80)..][..60]
}

pub fn is_road(color: Color) -> Bool {
  color == Ink.planks.color() or color == Ink.wet_planks.color()
}
