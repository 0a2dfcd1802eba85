// That no plank or boot goes missing, on any kind of terminal.
import colors { ColorSupport }
import extra/tui { Color }
import ./crossings { Move, Playable, parade_at }
import ./parade { Parade }
import ./programme { Event }
import ./readback { all_palettes, boot_y, bridge_slices, look_of, plank_y, slices_per_pixel }
import ./units { rank_count }

// Whether all of this row of pixels has this colour.
fn is_filled(slices: [Color], y: Int, color: Color) -> Bool {
  slices[slices_per_pixel * y..][..slices_per_pixel].all(slice => slice == color)
}

// Expects each plank at the height by which boots are judged, and each boot just above its plank.
fn check_no_plank_or_boot_is_missing(parade: Parade, palette: ColorSupport) {
  bridge = bridge_slices(parade, palette)
  for column, slices in bridge {
    level = parade.deck.level(column)
    plank = look_of(if level < 0 { :wet_planks } else { :planks }, palette)
    expect is_filled(slices, plank_y(level), plank)
  }

  for at, unit in parade.procession.units {
    for rank in 0..rank_count {
      column = unit.rank_column(rank)
      slices = bridge.get(column) else continue
      boot = look_of(if parade.wet_ranks[at][rank] { :wet_boot } else { :boot }, palette)
      expect is_filled(slices, boot_y(parade.deck.level(column)), boot)
    }
  }
}

test "on every kind of terminal, every plank and every boot on one shows, all through a crossing" {
  var parade = Parade.new(each(Event.all).lineup())
  palette = each(all_palettes)
  while not parade.procession.has_crossed() {
    parade.play_for(650ms)
    check_no_plank_or_boot_is_missing(parade, palette)
  }
}

test "every plank and every boot on one shows after any orders" (event: Event, moves: List<Move>) {
  var parade = parade_at(event, 20s)
  for move in moves.first_items(7) {
    parade.play_move(move)
    for palette in all_palettes { check_no_plank_or_boot_is_missing(parade, palette) }
  }
}

test "with no colour, all 60 planks show at 30.75 s at the fête" {
  parade = parade_at(:fete, 30.75s)
  var missing = List<Int>()
  for column, slices in bridge_slices(parade, :no_color) {
    if not is_filled(slices, plank_y(parade.deck.level(column)), :white) {
      missing.push(column + 1)
    }
  }

  expect missing == []
}
