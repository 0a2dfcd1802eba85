// That the picture agrees with the rules about which planks and boots are wet.
import colors { ColorSupport }
import extra/tui { Color }
import ./crossings { Move, Playable, parade_at }
import ./inks { Ink }
import ./parade { Parade }
import ./programme { Event }
import ./readback {
  bridge_slices, color_palettes, is_road, look_of, plank_y, scene_pixels, slices_per_pixel,
}
import ./scene { bridge_x }
import ./scene_swell { end_of_air, expected_rise }
import ./units { Order, RankSet, rank_count }

fn is_under_water(color: Color) -> Bool {
  [Ink.shallows, Ink.water, Ink.sunken].any(ink => ink.color() == color)
}

// Expects one pixel of roadway in each column, which looks wet just if it's under the still
// surface. The swell mustn't say otherwise, in that column or the next on either side.
fn check_planks_look_wet_under_water(screen: [List<Color>], surface: Int) {
  for x in bridge_x(screen.size)..bridge_x(screen.size) + 60 {
    pixels = screen[x]
    road = pixels.find_where(is_road) else panic("the deck is hidden")
    expect pixels.count(is_road) == 1
    expect (pixels[road] == Ink.wet_planks.color()) == (road >= surface)
    for beside in screen[x - 1..x + 2] {
      if road >= surface {
        expect not beside[road..].has(Ink.sky.color())
      } else {
        expect not beside[road - 1..road + 1].any(is_under_water)
      }
    }
  }
}

// Expects a rank to be wet, and to look it, just if it was already or its plank is under the
// surface.
fn check_boots_are_wet_from_sunken_planks(
  screen: [List<Color>],
  surface: Int,
  parade: Parade,
  was_wet: [RankSet],
) {
  for at, unit in parade.procession.units {
    for rank in 0..rank_count {
      is_wet = parade.wet_ranks[at][rank]
      column = unit.rank_column(rank)
      if not 0 <= column < 60 {
        expect is_wet == was_wet[at][rank]
        continue
      }

      pixels = screen[bridge_x(screen.size) + column]
      road = pixels.find_where(is_road) else panic("the deck is hidden")
      expect is_wet == (was_wet[at][rank] or road >= surface)
      expect pixels[road - 1] == (if is_wet { Ink.wet_boot } else { Ink.boot }).color()
    }
  }
}

// Plays a tick, and then finds the water and the deck by their colours alone, as a player does.
fn advance_and_check_wetting(edit parade: Parade, width: Size) {
  was_wet = copy parade.wet_ranks
  parade.advance()
  screen = scene_pixels(parade, width)
  seen = screen[bridge_x(width) + 59].find(Ink.shallows.color()) else panic("there's no river")
  surface = seen + expected_rise(parade, 59)
  check_planks_look_wet_under_water(screen, surface)
  check_boots_are_wet_from_sunken_planks(screen, surface, parade, was_wet)
}

test "boots get wet exactly where the deck is drawn below the waterline" {
  set_time_limit(120s)
  var parade = Parade.new(each(Event.all).lineup())
  order = each(Order.march, Order.hurry, Order.break_step)
  parade.order_all(order)
  while not parade.procession.has_crossed() { advance_and_check_wetting(edit parade, 80) }
  if order is :march { expect parade.wet_boots() > 0 }
}

test "on a wide screen, floats that jam the bridge get wet exactly where it's drawn under water" {
  var parade = Parade.new(List.filled(4, :float))
  while parade.clock < 800 {
    if parade.clock == 600 { parade.command(0, :mark_time) }
    advance_and_check_wetting(edit parade, 133)
  }

  expect parade.wet_boots() > 0
}

test "after any orders, boots get wet exactly where the deck is drawn below the waterline" (
  event: Event,
  moves: List<Move>,
) {
  var parade = parade_at(event, 25s)
  for move in moves.first_items(9) {
    parade.play_move(move)
    advance_and_check_wetting(edit parade, 80)
  }
}

test "with 16 colours or none, the deck looks under water when it wets the first boot" {
  var parade = Parade.new([:float, :float])
  while parade.wet_boots() == 0 { parade.advance() }
  bridge = bridge_slices(parade, each(ColorSupport.no_color, ColorSupport.ansi16))
  surface = end_of_air(bridge[59], plank_y(parade.deck.level(59)) + 1)
    + slices_per_pixel * expected_rise(parade, 59)
  lowest =
    List.filled_by(60, column => plank_y(parade.deck.level(column))).max() else panic("no deck")
  expect slices_per_pixel * lowest >= surface
}

test "on every terminal with colour, wet and dry look different, from each other and the backdrop" {
  palette = each(color_palettes)
  inks: List<Ink> = [:sky, :shallows, :tank, :sunken, :planks, :wet_planks, :boot, :wet_boot]
  looks = inks.map(ink => look_of(ink, palette))
  expect Set.of(looks).size == inks.size
}
