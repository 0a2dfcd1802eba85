// How the people in the parade look.
import ./crossings { parade_at }
import ./inks { Ink }
import ./parade { Parade }
import ./readback { bank_y, boot_y, color_palettes, scene_pixels, scene_slices, slices_per_pixel }
import ./scene { bridge_x }
import ./units { Kind, Order, rank_count }

test "the ranks are evenly spaced, except that a float's crew walk ahead of its cart and behind it" {
  // This is the row of pixels on the roadway, from the unit's rear to its front.
  (kind, expected) =
    each((Kind.band, ".B..B..B."), (Kind.dancers, ".B..B..B."), (Kind.float, "B.O...O..B.B"))

  parade = Parade.new([kind])
  var seen = ""
  for pixels in scene_pixels(parade, 133)[..bridge_x(133) - 6].last_items(kind.length / 100) {
    color = pixels[bank_y - 1]
    seen.add(
      if color == Ink.boot.color() { "B" } else if color == Ink.black.color() { "O" } else { "." }
    )
  }

  expect seen == expected
}

test "a unit's feet are seen to move unless it has halted" {
  order = each(Order.all)
  var parade = Parade.new([:band])
  parade.command(0, order)

  // Only a raised knee is navy, in the column ahead of the first rank's boots.
  var poses = Set<Bool>()
  for _ in 0..20 {
    parade.advance()
    column = parade.procession.units[0].rank_column(0)
    poses.add(scene_pixels(parade, 80)[bridge_x(80) + column + 1].has(Ink.navy.color()))
  }

  expect poses.size == if order is :halt { 1 } else { 2 }
}

test "there's a splash only while a rank is standing in the water" {
  var parade = Parade.new([:float, :float]), splashes = 0
  while not parade.procession.has_crossed() {
    parade.advance()
    is_wading = parade.procession.units.any(unit => {
      [0, 1, 2].any(rank => parade.deck.level(unit.rank_column(rank)) < 0)
    })

    if scene_pixels(parade, 80).any(pixels => pixels.has(Ink.foam.color())) {
      expect is_wading
      splashes += 1
    }
  }

  expect splashes > 0
}

test "a float's crew have trousers that stand out from their boots and the sky, wet or dry" {
  // At 14 s the float is on the near bank, and at 42 s all of its crew are wet.
  (time, wet_boots) = each((14s, 0), (42s, 30))
  palette = each(color_palettes)
  var parade = parade_at(:fete, time)
  expect parade.unit_wet_boots(2) == wet_boots

  // This is long enough to see each knee up and down.
  for _ in 0..20 {
    screen = scene_slices(parade, palette)
    for rank in 0..rank_count {
      column = parade.procession.units[2].rank_column(rank)
      slices = screen[bridge_x(80) + column]
      boots = slices_per_pixel * boot_y(parade.deck.level(column))
      trousers = slices[boots - slices_per_pixel]
      expect trousers != slices[boots] and trousers != slices[0]
      if palette is not :ansi16 { expect trousers == Ink.mustard.color() }
    }

    parade.advance()
  }
}
