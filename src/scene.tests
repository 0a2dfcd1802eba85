import colors { ColorSupport }
import extra/tui { Color, Frame }
import ./crossings { Move, Playable, parade_at }
import ./programme { Event }
import ./units { Kind, Order }

// Reads the colour of each pixel back from the cells that a terminal would be sent.
fn colors_on_screen(parade: Parade, width: Size) -> List<List<Color>> {
  var frame = Frame.new((width, rows)), columns = List.filled(width, List<Color>())
  draw(parade, width, has_color: true).put(edit frame, 0)
  for runs in frame.runs() {
    var x = 0
    for run in runs {
      (ink, paper) = (run.style.color, run.style.background)
      for glyph in run.text.chars {
        columns[x].push(if glyph is '▀' | '█' { ink } else { paper })
        columns[x].push(if glyph is '▄' | '█' { ink } else { paper })
        x += 1
      }
    }
  }

  columns
}

fn is_road(color: Color) -> Bool {
  color == Ink.planks.color() or color == Ink.wet_planks.color()
}

fn is_under_water(color: Color) -> Bool {
  [Ink.shallows, Ink.water, Ink.sunken].any(ink => ink.color() == color)
}

// Works out the swell's height in a column of the bridge, in pixels, from the words of NOTES.md.
fn expected_rise(parade: Parade, column: Int) -> Int {
  levels = [column - 1, column, column + 1].map(near => parade.deck.level(near))
  match (column + parade.clock / 10) % 12 {
    0..=2 if not levels.has(0) => 1
    6..=8 if not levels.has(-1) => -1
    else => 0
  }
}

// Expects one pixel of roadway in each column, which looks wet just if it's under the still
// surface. The swell mustn't say otherwise, in that column or the next on either side.
fn check_planks(screen: [List<Color>], surface: Int) {
  for x in bridge_x(screen.size)..bridge_x(screen.size) + 60 {
    pixels = screen[x]
    road = pixels.find_where(is_road) else panic("the deck is hidden")
    expect pixels.count(is_road) == 1
    expect (pixels[road] == Ink.wet_planks.color()) == (road >= surface)
    for beside in screen[x - 1..x + 2] {
      if road >= surface {
        expect not beside[road..].has(Ink.sky.color())
      } else {
        expect not beside[road - 1..road + 1].any(is_under_water)
      }
    }
  }
}

// Finds the water and the deck by their colours alone, as a player does.
fn check_boots(parade: Parade, was_wet: [parade.WetRanks], width: Size) {
  screen = colors_on_screen(parade, width)
  seen = screen[bridge_x(width) + 59].find(Ink.shallows.color()) else panic("there's no river")
  surface = seen + expected_rise(parade, 59)
  check_planks(screen, surface)
  for at, unit in parade.procession.units {
    for rank in 0..rank_count {
      is_wet = parade.wet_ranks[at][rank]
      column = unit.rank_column(rank)
      if not 0 <= column < 60 {
        expect is_wet == was_wet[at][rank]
        continue
      }

      pixels = screen[bridge_x(width) + column]
      road = pixels.find_where(is_road) else panic("the deck is hidden")
      expect is_wet == (was_wet[at][rank] or road >= surface)
      expect pixels[road - 1] == (if is_wet { Ink.wet_boot } else { Ink.boot }).color()
    }
  }
}

fn advance_and_check(edit parade: Parade, width: Size) {
  was_wet = copy parade.wet_ranks
  parade.advance()
  check_boots(parade, was_wet, width)
}

test "boots get wet exactly where the deck is drawn below the waterline" {
  set_time_limit(120s)
  var parade = Parade.new(each(Event.all).lineup())
  order = each(Order.march, Order.hurry, Order.break_step)
  parade.order_all(order)
  while not parade.procession.has_crossed() { advance_and_check(edit parade, 80) }
  if order is :march { expect parade.wet_boots() > 0 }
}

test "the same holds on a wide screen, for floats that jam the bridge" {
  var parade = Parade.new(List.filled(4, :float))
  while parade.clock < 800 {
    if parade.clock == 600 { parade.command(0, :mark_time) }
    advance_and_check(edit parade, 133)
  }

  expect parade.wet_boots() > 0
}

test "the same holds under any orders" (event: Event, moves: List<Move>) {
  var parade = parade_at(event, 25s)
  for move in moves.first_items(9) {
    parade.play_move(move)
    advance_and_check(edit parade, 80)
  }
}

test "an empty tank is a round drum on a post, and is dark from the swell's surface down" {
  screen = colors_on_screen(Parade.new([]), 80)
  letters: List<(Ink, Text)> = [
    (:planks, "="),
    (:black, "|"),
    (:tank, "O"),
    (:white, "O"),
    (:sunken, "o"),
    (:sky, " "),
  ]
  seen = List.filled_by(9, down => {
    screen[bridge_x(80)..][..60]
      .map(pixels => {
        letters.first_where(((ink, _)) => ink.color() == pixels[14 + down])?.1 else "~"
      })
      .join("")
  })

  expect seen == [
    "============================================================",
    " ||   ||   ||   ||   ||   ||   ||   ||   ||   ||   ||   ||  ",
    " ||   ||   ||   ||   ||   ||   ||   ||   ||   ||   ||   ||  ",
    " OO   OO   OO   OO   OO   OO   OO   OO   OO   OO   OO   OO  ",
    "OOOO OOOO OOOO OOOO OOOO OOOO OOOO OOOO OOOO OOOO OOOO OOOO ",
    "oooO OOOO OOoo~OOOO OOOO~ooOO OOOO Oooo OOOO OOOo~oOOO OOOO ",
    "oooo~oOOO~oooo~oooO Oooo~oooo~OOOo~oooo~ooOO oooo~oooo OOoo~",
    "~oo~~~oo~~~oo~~~oo~~~oo~~~oo~~~oo~~~oo~~~oo~~~oo~~~oo~~~oo~~",
    "~~~~~~~~~~~~~~~~~~~~~~~~~~~~~~~~~~~~~~~~~~~~~~~~~~~~~~~~~~~~",
  ]
}

test "each tank hangs from the roadway into the water, is dark there, and has water beneath it" {
  var parade = Parade.new(each(Event.all).lineup())
  while not parade.procession.has_crossed() {
    parade.play_for(350ms)
    screen = colors_on_screen(parade, 80)
    for pontoon in 0..12 {
      pixels = screen[bridge_x(80) + 5 * pontoon + 2]
      road = pixels.find_where(is_road) else panic("the deck is hidden")
      bottom = pixels.find_last_where(color => color == Ink.sunken.color()) else panic("no tank")
      expect bottom == (road + 7).clamp(21, 25)
      for y in road + 1..28 {
        inks: List<Ink> = if y < 20 - expected_rise(parade, 5 * pontoon + 2) {
          [:black, :tank]
        } else if y <= bottom {
          [:sunken]
        } else {
          [:water]
        }

        expect inks.any(ink => ink.color() == pixels[y])
      }
    }
  }
}

test "there's a splash only while a rank is standing in the water" {
  var parade = Parade.new([:float, :float]), splashes = 0
  while not parade.procession.has_crossed() {
    parade.advance()
    is_wading = parade.procession.units.any(unit => {
      [0, 1, 2].any(rank => parade.deck.level(unit.rank_column(rank)) < 0)
    })

    if colors_on_screen(parade, 80).any(pixels => pixels.has(Ink.foam.color())) {
      expect is_wading
      splashes += 1
    }
  }

  expect splashes > 0
}

test "a unit's feet are seen to move unless it has halted" {
  order = each(Order.all)
  var parade = Parade.new([:band])
  parade.command(0, order)

  // Only a raised knee is navy, in the column ahead of the first rank's boots.
  var poses = Set<Bool>()
  for _ in 0..20 {
    parade.advance()
    column = parade.procession.units[0].rank_column(0)
    poses.add(colors_on_screen(parade, 80)[bridge_x(80) + column + 1].has(Ink.navy.color()))
  }

  expect poses.size == if order is :halt { 1 } else { 2 }
}

// Text can be finer than a pixel, so a terminal is read in slices of an eighth of a cell.
const slices_per_pixel = 4

table is_inked(glyph: Char, slice: Int) -> Bool {
  '█' | _     => true
  '▀' | 0..=3 => true
  '▄' | 4..=7 => true
  '▔' | 0     => true
  '─' | 4     => true
  _   | _     => false
}

// Returns the colour of each slice in each column, on a white on black terminal with this palette.
fn slices_on_terminal(parade: Parade, palette: ColorSupport) -> List<List<Color>> {
  var frame = Frame.new((80, rows)), terminal = tui.Pane.new(80, rows, 0)
  draw(parade, 80, has_color: palette is not :no_color).put(edit frame, 0)
  _ = terminal.push(frame.runs().map(runs => tui.format_runs(runs, palette)).join("\r\n"))
  var columns = List.filled(80, List.filled(8 * rows, Color.black))
  for row, runs in terminal.frame(0).runs() {
    var x = 0
    for run in runs {
      ink = if run.style.color is :usual { Color.white } else { run.style.color }
      paper = if run.style.background is :usual { Color.black } else { run.style.background }
      for glyph in run.text.chars {
        for slice in 0..8 {
          columns[x][8 * row + slice] = if is_inked(glyph, slice) { ink } else { paper }
        }

        x += 1
      }
    }
  }

  columns
}

// Looks down from this row of pixels, and returns the first slice that doesn't look like the sky.
fn end_of_air(slices: [Color], y: Int) -> Int {
  top = slices_per_pixel * y
  top + (slices[top..].find_where(color => color != slices[0]) else panic("there's no river"))
}

test "with 16 colours or none, the deck looks under water when it wets the first boot" {
  var parade = Parade.new([:float, :float])
  while parade.wet_boots() == 0 { parade.advance() }
  screen = slices_on_terminal(parade, each(ColorSupport.no_color, ColorSupport.ansi16))
  surface = end_of_air(screen[bridge_x(80) + 59], y_of(parade.deck.level(59)) + 1)
    + slices_per_pixel * expected_rise(parade, 59)
  lowest = List.filled_by(60, column => y_of(parade.deck.level(column))).max() else panic("no deck")
  expect slices_per_pixel * lowest >= surface
}

const palettes: [ColorSupport; 4] = [:true_color, :ansi256, :ansi16, :no_color]

test "on every kind of terminal, the air seen under the deck is its height less the swell's" {
  var parade = Parade.new(each(Event.all).lineup())
  palette = each(palettes)
  while not parade.procession.has_crossed() {
    screen = slices_on_terminal(parade, palette)
    for column in 0..60 {
      // A tank, a wheel or a splash may be in the way.
      is_clear = column % 5 == 4
        and parade.procession.units.all(unit => not unit.rear() - 200 < 100 * column <= unit.front)
      level = parade.deck.level(column)
      if not is_clear or level < 0 { continue }
      below = y_of(level) + 1
      (slices, rise) = (screen[bridge_x(80) + column], expected_rise(parade, column))
      expect end_of_air(slices, below) == slices_per_pixel * (below + level - rise)
    }

    parade.play_for(1.85s)
  }
}

test "on every terminal with colour, wet and dry look different, from each other and the backdrop" {
  palette = each(palettes[..3])
  inks: List<Ink> = [:sky, :shallows, :tank, :sunken, :planks, :wet_planks, :boot, :wet_boot]
  looks = inks.map(ink => {
    tui.format_runs([tui.Run { text: "█", style: tui.Style { color: ink.color() } }], palette)
  })

  expect Set.of(looks).size == inks.size
}

test "the ranks are evenly spaced, except that a float's crew walk ahead of its cart and behind it" {
  // This is the row of pixels on the roadway, from the unit's rear to its front.
  (kind, expected) =
    each((Kind.band, ".B..B..B."), (Kind.dancers, ".B..B..B."), (Kind.float, "B.O...O..B.B"))

  parade = Parade.new([kind])
  var seen = ""
  for pixels in colors_on_screen(parade, 133)[..bridge_x(133) - 6].last_items(kind.length / 100) {
    color = pixels[y_of(deck.bank_level) - 1]
    seen.add(
      if color == Ink.boot.color() { "B" } else if color == Ink.black.color() { "O" } else { "." }
    )
  }

  expect seen == expected
}

test "a float's crew have trousers that stand out from their boots and the sky, wet or dry" {
  // At 14 s the float is on the near bank, and at 42 s all of its crew are wet.
  (time, wet_boots) = each((14s, 0), (42s, 30))
  palette = each(palettes[..3])
  var parade = parade_at(:fete, time)
  expect parade.wet_boots_in(2) == wet_boots

  // This is long enough to see each knee up and down.
  for _ in 0..20 {
    screen = slices_on_terminal(parade, palette)
    for rank in 0..rank_count {
      column = parade.procession.units[2].rank_column(rank)
      slices = screen[bridge_x(80) + column]
      boots = slices_per_pixel * (y_of(parade.deck.level(column)) - 1)
      trousers = slices[boots - slices_per_pixel]
      expect trousers != slices[boots] and trousers != slices[0]
      if palette is not :ansi16 { expect trousers == Ink.mustard.color() }
    }

    parade.advance()
  }
}

test "the swell never shows on a bank" {
  width = each(80, 133)
  var parade = Parade.new([])
  bank = [Ink.sky.color(), Ink.grass.color()] + List.filled(13, Ink.earth.color())
  for _ in 0..12 {
    screen = colors_on_screen(parade, width)
    for x, pixels in screen {
      if not 0 <= x - bridge_x(width) < 60 { expect pixels[13..] == bank }
    }

    parade.play_for(500ms)
  }
}

test "on every kind of terminal, a crest is half a row above still water, and a trough below" {
  screen = slices_on_terminal(Parade.new(Event.fete.lineup()), each(palettes))

  // These columns are between tanks, and are counted from 1.
  surfaces = [15, 10, 20].map(column => end_of_air(screen[bridge_x(80) + column - 1], 15))
  expect surfaces == [76, 80, 84]
}

test "with 16 colours too, the water and the tanks' dark parts follow the swell in every column" {
  palette = each(palettes[..3])
  var parade = Parade.new([])

  // At the start, the first tank is in a crest, and there's open water beyond it.
  first = slices_on_terminal(parade, palette)
  (dark, water) = (first[bridge_x(80) + 1][83], first[bridge_x(80) + 4][83])
  for _ in 0..12 {
    for column, slices in slices_on_terminal(parade, palette)[bridge_x(80)..][..60] {
      // A pixel is read by its last slice, which is clear of the line on still water.
      surface =
        slices.chunks(slices_per_pixel).list().find_where(pixel => [dark, water].has(pixel[3]))
      expect surface == 20 - expected_rise(parade, column)
    }

    parade.play_for(500ms)
  }
}

test "with no colour, the tanks keep their shape, and the swell between them is a thin line" {
  var parade = Parade.new([])
  for _ in 0..12 {
    var frame = Frame.new((80, rows))
    draw(parade, 80, has_color: false).put(edit frame, 0)
    lines = frame.text().lines()[9..12].map(line => line.char_list())
    for first in 0..60 by 5 {
      expected = match expected_rise(parade, first + 4) {
        1 => ["█▀██─", "▀██▀ ", "     "]
        0 => ["█▀██ ", "▀██▀▔", "     "]
        else => ["█▀██ ", "▀██▀─", "     "]
      }

      for row, line in lines {
        expect line[bridge_x(80) + first..][..5] == expected[row].char_list()
      }
    }

    parade.play_for(500ms)
  }
}

// Whether all of this row of pixels has this colour.
fn is_filled(slices: [Color], y: Int, color: Color) -> Bool {
  slices[slices_per_pixel * y..][..slices_per_pixel].all(slice => slice == color)
}

test "with no colour, all 60 planks show at 30.75 s at the fête" {
  parade = parade_at(:fete, 30.75s)
  var missing = List<Int>()
  for column, slices in slices_on_terminal(parade, :no_color)[bridge_x(80)..][..60] {
    if not is_filled(slices, 19 - parade.deck.level(column), :white) { missing.push(column + 1) }
  }

  expect missing == []
}

// Returns the colour that an ink has on a white on black terminal with this palette.
fn look_of(ink: Ink, palette: ColorSupport) -> Color {
  var terminal = tui.Pane.new(2, 1, 0)
  block = tui.Run { text: "█", style: tui.Style { color: ink.color() } }
  _ = terminal.push(tui.format_runs([block], palette))
  color = terminal.frame(0).runs()[0][0].style.color
  if color is :usual { :white } else { color }
}

// Expects each plank at the height by which boots are judged, and each boot just above its plank.
fn check_footing(parade: Parade, palette: ColorSupport) {
  bridge = copy slices_on_terminal(parade, palette)[bridge_x(80)..][..60]
  for column, slices in bridge {
    level = parade.deck.level(column)
    plank = look_of(if level < 0 { :wet_planks } else { :planks }, palette)
    expect is_filled(slices, 19 - level, plank)
  }

  for at, unit in parade.procession.units {
    for rank in 0..rank_count {
      column = unit.rank_column(rank)
      slices = bridge.get(column) else continue
      boot = look_of(if parade.wet_ranks[at][rank] { :wet_boot } else { :boot }, palette)
      expect is_filled(slices, 18 - parade.deck.level(column), boot)
    }
  }
}

test "on every kind of terminal, every plank and every boot on one shows, all through a crossing" {
  var parade = Parade.new(each(Event.all).lineup())
  palette = each(palettes)
  while not parade.procession.has_crossed() {
    parade.play_for(650ms)
    check_footing(parade, palette)
  }
}

test "every plank and every boot on one shows after any orders" (event: Event, moves: List<Move>) {
  var parade = parade_at(event, 20s)
  for move in moves.first_items(7) {
    parade.play_move(move)
    for palette in palettes { check_footing(parade, palette) }
  }
}
