// Where the river's surface is seen, on each kind of terminal.
import extra/tui { Color }
import ./crossings { Playable }
import ./inks { Ink }
import ./parade { Parade }
import ./programme { Event }
import ./readback {
  all_palettes, bank_y, bridge_slices, color_palettes, last_slice, plank_y, scene_frame,
  scene_height, scene_pixels, slices_per_pixel, still_water_y,
}
import ./scene { bridge_x }

// Works out the swell's height in a column of the bridge, in pixels, from NOTES.md and README.md.
pub fn expected_rise(parade: Parade, column: Int) -> Int {
  levels = [column - 1, column, column + 1].map(near => parade.deck.level(near))
  match (column + parade.clock / 10) % 12 {
    0..=2 if not levels.has(0) => 1
    6..=8 if not levels.has(-1) => -1
    else => 0
  }
}

// Looks down from this row of pixels, and returns the first slice that doesn't look like the sky.
pub fn end_of_air(slices: [Color], y: Int) -> Int {
  top = slices_per_pixel * y
  top + (slices[top..].find_where(color => color != slices[0]) else panic("there's no river"))
}

test "on every kind of terminal, a crest is half a row above still water, and a trough below" {
  bridge = bridge_slices(Parade.new(Event.fete.lineup()), each(all_palettes))

  // These columns are between tanks, and begin with a crest, flat water and a trough.
  surfaces = [14, 9, 19].map(column => end_of_air(bridge[column], bank_y + 1))
  expect surfaces == [1, 0, -1].map(rise => slices_per_pixel * (still_water_y - rise))
}

test "on every kind of terminal, the air seen under the deck is its height less the swell's" {
  var parade = Parade.new(each(Event.all).lineup())
  palette = each(all_palettes)
  while not parade.procession.has_crossed() {
    bridge = bridge_slices(parade, palette)
    for column in 0..60 {
      // A tank, a wheel or a splash may be in the way.
      is_clear = column % 5 == 4
        and parade.procession.units.all(unit => not unit.rear() - 200 < 100 * column <= unit.front)
      level = parade.deck.level(column)
      if not is_clear or level < 0 { continue }
      below = plank_y(level) + 1
      (slices, rise) = (bridge[column], expected_rise(parade, column))
      expect end_of_air(slices, below) == slices_per_pixel * (below + level - rise)
    }

    parade.play_for(1.85s)
  }
}

test "with 16 colours too, the water and the tanks' dark parts follow the swell in every column" {
  palette = each(color_palettes)
  var parade = Parade.new([])

  // At the start, the first tank is in a crest, and there's open water beyond it.
  first = bridge_slices(parade, palette)
  under_water = slices_per_pixel * still_water_y + last_slice
  (dark, water) = (first[1][under_water], first[4][under_water])
  for _ in 0..12 {
    for column, slices in bridge_slices(parade, palette) {
      pixels = slices.chunks(slices_per_pixel).map(pixel => pixel[last_slice])
      surface = pixels.find_where(color => color == dark or color == water)
      expect surface == still_water_y - expected_rise(parade, column)
    }

    parade.play_for(500ms)
  }
}

test "with no colour, the tanks keep their shape, and the swell between them is a thin line" {
  var parade = Parade.new([])
  for _ in 0..12 {
    // These are the row of cells above the still waterline, and the two below it.
    text = scene_frame(parade, 80, :no_color).text()
    lines = text.lines()[still_water_y / 2 - 1..][..3].map(line => line.char_list())
    for first in 0..60 by 5 {
      expected = match expected_rise(parade, first + 4) {
        1 => ["█▀██─", "▀██▀ ", "     "]
        0 => ["█▀██ ", "▀██▀▔", "     "]
        else => ["█▀██ ", "▀██▀─", "     "]
      }

      for row, line in lines {
        expect line[bridge_x(80) + first..][..5] == expected[row].char_list()
      }
    }

    parade.play_for(500ms)
  }
}

test "the swell never shows on a bank" {
  width = each(80, 133)
  var parade = Parade.new([])
  bank =
    [Ink.sky.color(), Ink.grass.color()] + List.filled(scene_height - bank_y - 1, Ink.earth.color())
  for _ in 0..12 {
    screen = scene_pixels(parade, width)
    for x, pixels in screen {
      if not 0 <= x - bridge_x(width) < 60 { expect pixels[bank_y - 1..] == bank }
    }

    parade.play_for(500ms)
  }
}
