import colors { ColorSupport }
import extra/tui { Color }
import ./crossings { Move, Playable, parade_at }
import ./parade { WetRanks }
import ./programme { Event }
import ./readback {
  all_palettes, bank_y, boot_y, bridge_slices, color_palettes, last_slice, look_of, plank_y,
  scene_frame, scene_height, scene_pixels, scene_slices, slices_per_pixel, still_water_y,
}
import ./units { Kind, Order }

fn is_road(color: Color) -> Bool {
  color == Ink.planks.color() or color == Ink.wet_planks.color()
}

fn is_under_water(color: Color) -> Bool {
  [Ink.shallows, Ink.water, Ink.sunken].any(ink => ink.color() == color)
}

// Works out the swell's height in a column of the bridge, in pixels, from the words of NOTES.md.
fn expected_rise(parade: Parade, column: Int) -> Int {
  levels = [column - 1, column, column + 1].map(near => parade.deck.level(near))
  match (column + parade.clock / 10) % 12 {
    0..=2 if not levels.has(0) => 1
    6..=8 if not levels.has(-1) => -1
    else => 0
  }
}

// Expects one pixel of roadway in each column, which looks wet just if it's under the still
// surface. The swell mustn't say otherwise, in that column or the next on either side.
fn check_planks_look_wet_under_water(screen: [List<Color>], surface: Int) {
  for x in bridge_x(screen.size)..bridge_x(screen.size) + 60 {
    pixels = screen[x]
    road = pixels.find_where(is_road) else panic("the deck is hidden")
    expect pixels.count(is_road) == 1
    expect (pixels[road] == Ink.wet_planks.color()) == (road >= surface)
    for beside in screen[x - 1..x + 2] {
      if road >= surface {
        expect not beside[road..].has(Ink.sky.color())
      } else {
        expect not beside[road - 1..road + 1].any(is_under_water)
      }
    }
  }
}

// Expects a rank to be wet, and to look it, just if it was already or its plank is under the
// surface.
fn check_boots_are_wet_from_sunken_planks(
  screen: [List<Color>],
  surface: Int,
  parade: Parade,
  was_wet: [WetRanks],
) {
  for at, unit in parade.procession.units {
    for rank in 0..rank_count {
      is_wet = parade.wet_ranks[at][rank]
      column = unit.rank_column(rank)
      if not 0 <= column < 60 {
        expect is_wet == was_wet[at][rank]
        continue
      }

      pixels = screen[bridge_x(screen.size) + column]
      road = pixels.find_where(is_road) else panic("the deck is hidden")
      expect is_wet == (was_wet[at][rank] or road >= surface)
      expect pixels[road - 1] == (if is_wet { Ink.wet_boot } else { Ink.boot }).color()
    }
  }
}

// Plays a tick, and then finds the water and the deck by their colours alone, as a player does.
fn advance_and_check_wetting(edit parade: Parade, width: Size) {
  was_wet = copy parade.wet_ranks
  parade.advance()
  screen = scene_pixels(parade, width)
  seen = screen[bridge_x(width) + 59].find(Ink.shallows.color()) else panic("there's no river")
  surface = seen + expected_rise(parade, 59)
  check_planks_look_wet_under_water(screen, surface)
  check_boots_are_wet_from_sunken_planks(screen, surface, parade, was_wet)
}

test "boots get wet exactly where the deck is drawn below the waterline" {
  set_time_limit(120s)
  var parade = Parade.new(each(Event.all).lineup())
  order = each(Order.march, Order.hurry, Order.break_step)
  parade.order_all(order)
  while not parade.procession.has_crossed() { advance_and_check_wetting(edit parade, 80) }
  if order is :march { expect parade.wet_boots() > 0 }
}

test "on a wide screen, floats that jam the bridge get wet exactly where it's drawn under water" {
  var parade = Parade.new(List.filled(4, :float))
  while parade.clock < 800 {
    if parade.clock == 600 { parade.command(0, :mark_time) }
    advance_and_check_wetting(edit parade, 133)
  }

  expect parade.wet_boots() > 0
}

test "after any orders, boots get wet exactly where the deck is drawn below the waterline" (
  event: Event,
  moves: List<Move>,
) {
  var parade = parade_at(event, 25s)
  for move in moves.first_items(9) {
    parade.play_move(move)
    advance_and_check_wetting(edit parade, 80)
  }
}

test "an empty tank is a round drum on a post, and is dark from the swell's surface down" {
  screen = scene_pixels(Parade.new([]), 80)
  letters: List<(Ink, Text)> = [
    (:planks, "="),
    (:black, "|"),
    (:tank, "O"),
    (:white, "O"),
    (:sunken, "o"),
    (:sky, " "),
  ]
  seen = List.filled_by(9, down => {
    screen[bridge_x(80)..][..60]
      .map(pixels => {
        letters.first_where(((ink, _)) => ink.color() == pixels[bank_y + down])?.1 else "~"
      })
      .join("")
  })

  expect seen == [
    "============================================================",
    " ||   ||   ||   ||   ||   ||   ||   ||   ||   ||   ||   ||  ",
    " ||   ||   ||   ||   ||   ||   ||   ||   ||   ||   ||   ||  ",
    " OO   OO   OO   OO   OO   OO   OO   OO   OO   OO   OO   OO  ",
    "OOOO OOOO OOOO OOOO OOOO OOOO OOOO OOOO OOOO OOOO OOOO OOOO ",
    "oooO OOOO OOoo~OOOO OOOO~ooOO OOOO Oooo OOOO OOOo~oOOO OOOO ",
    "oooo~oOOO~oooo~oooO Oooo~oooo~OOOo~oooo~ooOO oooo~oooo OOoo~",
    "~oo~~~oo~~~oo~~~oo~~~oo~~~oo~~~oo~~~oo~~~oo~~~oo~~~oo~~~oo~~",
    "~~~~~~~~~~~~~~~~~~~~~~~~~~~~~~~~~~~~~~~~~~~~~~~~~~~~~~~~~~~~",
  ]
}

test "each tank hangs from the roadway into the water, is dark there, and has water beneath it" {
  var parade = Parade.new(each(Event.all).lineup())
  while not parade.procession.has_crossed() {
    parade.play_for(350ms)
    screen = scene_pixels(parade, 80)
    for pontoon in 0..12 {
      pixels = screen[bridge_x(80) + 5 * pontoon + 2]
      road = pixels.find_where(is_road) else panic("the deck is hidden")
      bottom = pixels.find_last_where(color => color == Ink.sunken.color()) else panic("no tank")

      // A tank reaches 7 pixels below its plank, but has two in the water and two of water beneath.
      expect bottom == (road + 7).clamp(still_water_y + 1, scene_height - 3)
      for y in road + 1..scene_height {
        inks: List<Ink> = if y < still_water_y - expected_rise(parade, 5 * pontoon + 2) {
          [:black, :tank]
        } else if y <= bottom {
          [:sunken]
        } else {
          [:water]
        }

        expect inks.any(ink => ink.color() == pixels[y])
      }
    }
  }
}

test "there's a splash only while a rank is standing in the water" {
  var parade = Parade.new([:float, :float]), splashes = 0
  while not parade.procession.has_crossed() {
    parade.advance()
    is_wading = parade.procession.units.any(unit => {
      [0, 1, 2].any(rank => parade.deck.level(unit.rank_column(rank)) < 0)
    })

    if scene_pixels(parade, 80).any(pixels => pixels.has(Ink.foam.color())) {
      expect is_wading
      splashes += 1
    }
  }

  expect splashes > 0
}

test "a unit's feet are seen to move unless it has halted" {
  order = each(Order.all)
  var parade = Parade.new([:band])
  parade.command(0, order)

  // Only a raised knee is navy, in the column ahead of the first rank's boots.
  var poses = Set<Bool>()
  for _ in 0..20 {
    parade.advance()
    column = parade.procession.units[0].rank_column(0)
    poses.add(scene_pixels(parade, 80)[bridge_x(80) + column + 1].has(Ink.navy.color()))
  }

  expect poses.size == if order is :halt { 1 } else { 2 }
}

// Looks down from this row of pixels, and returns the first slice that doesn't look like the sky.
fn end_of_air(slices: [Color], y: Int) -> Int {
  top = slices_per_pixel * y
  top + (slices[top..].find_where(color => color != slices[0]) else panic("there's no river"))
}

test "with 16 colours or none, the deck looks under water when it wets the first boot" {
  var parade = Parade.new([:float, :float])
  while parade.wet_boots() == 0 { parade.advance() }
  bridge = bridge_slices(parade, each(ColorSupport.no_color, ColorSupport.ansi16))
  surface = end_of_air(bridge[59], plank_y(parade.deck.level(59)) + 1)
    + slices_per_pixel * expected_rise(parade, 59)
  lowest =
    List.filled_by(60, column => plank_y(parade.deck.level(column))).max() else panic("no deck")
  expect slices_per_pixel * lowest >= surface
}

test "on every kind of terminal, the air seen under the deck is its height less the swell's" {
  var parade = Parade.new(each(Event.all).lineup())
  palette = each(all_palettes)
  while not parade.procession.has_crossed() {
    bridge = bridge_slices(parade, palette)
    for column in 0..60 {
      // A tank, a wheel or a splash may be in the way.
      is_clear = column % 5 == 4
        and parade.procession.units.all(unit => not unit.rear() - 200 < 100 * column <= unit.front)
      level = parade.deck.level(column)
      if not is_clear or level < 0 { continue }
      below = plank_y(level) + 1
      (slices, rise) = (bridge[column], expected_rise(parade, column))
      expect end_of_air(slices, below) == slices_per_pixel * (below + level - rise)
    }

    parade.play_for(1.85s)
  }
}

test "on every terminal with colour, wet and dry look different, from each other and the backdrop" {
  palette = each(color_palettes)
  inks: List<Ink> = [:sky, :shallows, :tank, :sunken, :planks, :wet_planks, :boot, :wet_boot]
  looks = inks.map(ink => look_of(ink, palette))
  expect Set.of(looks).size == inks.size
}

test "the ranks are evenly spaced, except that a float's crew walk ahead of its cart and behind it" {
  // This is the row of pixels on the roadway, from the unit's rear to its front.
  (kind, expected) =
    each((Kind.band, ".B..B..B."), (Kind.dancers, ".B..B..B."), (Kind.float, "B.O...O..B.B"))

  parade = Parade.new([kind])
  var seen = ""
  for pixels in scene_pixels(parade, 133)[..bridge_x(133) - 6].last_items(kind.length / 100) {
    color = pixels[bank_y - 1]
    seen.add(
      if color == Ink.boot.color() { "B" } else if color == Ink.black.color() { "O" } else { "." }
    )
  }

  expect seen == expected
}

test "a float's crew have trousers that stand out from their boots and the sky, wet or dry" {
  // At 14 s the float is on the near bank, and at 42 s all of its crew are wet.
  (time, wet_boots) = each((14s, 0), (42s, 30))
  palette = each(color_palettes)
  var parade = parade_at(:fete, time)
  expect parade.wet_boots_in(2) == wet_boots

  // This is long enough to see each knee up and down.
  for _ in 0..20 {
    screen = scene_slices(parade, palette)
    for rank in 0..rank_count {
      column = parade.procession.units[2].rank_column(rank)
      slices = screen[bridge_x(80) + column]
      boots = slices_per_pixel * boot_y(parade.deck.level(column))
      trousers = slices[boots - slices_per_pixel]
      expect trousers != slices[boots] and trousers != slices[0]
      if palette is not :ansi16 { expect trousers == Ink.mustard.color() }
    }

    parade.advance()
  }
}

test "the swell never shows on a bank" {
  width = each(80, 133)
  var parade = Parade.new([])
  bank =
    [Ink.sky.color(), Ink.grass.color()] + List.filled(scene_height - bank_y - 1, Ink.earth.color())
  for _ in 0..12 {
    screen = scene_pixels(parade, width)
    for x, pixels in screen {
      if not 0 <= x - bridge_x(width) < 60 { expect pixels[bank_y - 1..] == bank }
    }

    parade.play_for(500ms)
  }
}

test "on every kind of terminal, a crest is half a row above still water, and a trough below" {
  bridge = bridge_slices(Parade.new(Event.fete.lineup()), each(all_palettes))

  // These columns are between tanks, and begin with a crest, flat water and a trough.
  surfaces = [14, 9, 19].map(column => end_of_air(bridge[column], bank_y + 1))
  expect surfaces == [1, 0, -1].map(rise => slices_per_pixel * (still_water_y - rise))
}

test "with 16 colours too, the water and the tanks' dark parts follow the swell in every column" {
  palette = each(color_palettes)
  var parade = Parade.new([])

  // At the start, the first tank is in a crest, and there's open water beyond it.
  first = bridge_slices(parade, palette)
  under_water = slices_per_pixel * still_water_y + last_slice
  (dark, water) = (first[1][under_water], first[4][under_water])
  for _ in 0..12 {
    for column, slices in bridge_slices(parade, palette) {
      pixels = slices.chunks(slices_per_pixel).map(pixel => pixel[last_slice])
      surface = pixels.find_where(color => color == dark or color == water)
      expect surface == still_water_y - expected_rise(parade, column)
    }

    parade.play_for(500ms)
  }
}

test "with no colour, the tanks keep their shape, and the swell between them is a thin line" {
  var parade = Parade.new([])
  for _ in 0..12 {
    // These are the row of cells above the still waterline, and the two below it.
    text = scene_frame(parade, 80, has_color: false).text()
    lines = text.lines()[still_water_y / 2 - 1..][..3].map(line => line.char_list())
    for first in 0..60 by 5 {
      expected = match expected_rise(parade, first + 4) {
        1 => ["█▀██─", "▀██▀ ", "     "]
        0 => ["█▀██ ", "▀██▀▔", "     "]
        else => ["█▀██ ", "▀██▀─", "     "]
      }

      for row, line in lines {
        expect line[bridge_x(80) + first..][..5] == expected[row].char_list()
      }
    }

    parade.play_for(500ms)
  }
}

// Whether all of this row of pixels has this colour.
fn is_filled(slices: [Color], y: Int, color: Color) -> Bool {
  slices[slices_per_pixel * y..][..slices_per_pixel].all(slice => slice == color)
}

test "with no colour, all 60 planks show at 30.75 s at the fête" {
  parade = parade_at(:fete, 30.75s)
  var missing = List<Int>()
  for column, slices in bridge_slices(parade, :no_color) {
    if not is_filled(slices, plank_y(parade.deck.level(column)), :white) {
      missing.push(column + 1)
    }
  }

  expect missing == []
}

// Expects each plank at the height by which boots are judged, and each boot just above its plank.
fn check_no_plank_or_boot_is_missing(parade: Parade, palette: ColorSupport) {
  bridge = bridge_slices(parade, palette)
  for column, slices in bridge {
    level = parade.deck.level(column)
    plank = look_of(if level < 0 { :wet_planks } else { :planks }, palette)
    expect is_filled(slices, plank_y(level), plank)
  }

  for at, unit in parade.procession.units {
    for rank in 0..rank_count {
      column = unit.rank_column(rank)
      slices = bridge.get(column) else continue
      boot = look_of(if parade.wet_ranks[at][rank] { :wet_boot } else { :boot }, palette)
      expect is_filled(slices, boot_y(parade.deck.level(column)), boot)
    }
  }
}

test "on every kind of terminal, every plank and every boot on one shows, all through a crossing" {
  var parade = Parade.new(each(Event.all).lineup())
  palette = each(all_palettes)
  while not parade.procession.has_crossed() {
    parade.play_for(650ms)
    check_no_plank_or_boot_is_missing(parade, palette)
  }
}

test "every plank and every boot on one shows after any orders" (event: Event, moves: List<Move>) {
  var parade = parade_at(event, 20s)
  for move in moves.first_items(7) {
    parade.play_move(move)
    for palette in all_palettes { check_no_plank_or_boot_is_missing(parade, palette) }
  }
}
