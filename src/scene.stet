// The side view of the river, the bridge and the parade.
import ./coloring { Coloring }
import ./deck { Deck, Level, column_count }
import ./footfalls
import ./inks { Ink }
import ./parade { Parade }
import ./picture { Picture }
import ./sprites { Outfit }
import ./swell
import ./units { rank_count }
import ./weight { metre, pontoon_count, span_length }

pub const rows = 14
const height = 2 * rows

// The first row of pixels under still water. It's even, so the waterline runs between two cells.
const waterline = 20

pub const span_columns = span_length / metre

// The pixels from the roadway down to the bottom of its tank.
const tank_depth = 7

fn y_of(level: Level) -> Int {
  // The levels that wet a boot are the ones that are drawn under water, and all are in the picture.
  claim (result >= waterline) == (level < 0)
  claim 0 <= result < height

  waterline - 1 - level
}

// Returns the first row of pixels that's under water in this column, with the swell.
fn surface_y(parade: Parade, column: Int) -> Int {
  waterline - swell.rise(parade.deck, parade.clock, column)
}

// Returns where the bridge starts on a screen of this width. The near bank gets a little more room,
// since that's where the units are spaced out.
pub fn bridge_x(width: Size) -> Int { (width - column_count) / 2 + 5 }

// Whether the roadway in this column shows at the deck's level, and as wet just if it's under
// water.
spec fn shows_road(picture: Picture, deck: Deck, column: Int) -> Bool {
  y = waterline - 1 - deck.level(column)
  picture.ink_at(bridge_x(picture.width) + column, y)
    == if y >= waterline { Ink.wet_planks } else { Ink.planks }
}

pub fn draw(parade: Parade, width: Size, coloring: Coloring) -> Picture {
  claim if width >= 80 {
    every column in 0..column_count { shows_road(result, parade.deck, column) }
  }

  var picture = Picture.new(width, rows, :sky, coloring)
  draw_landscape(edit picture, parade)
  for pontoon in 0..pontoon_count { draw_tank(edit picture, parade, pontoon) }
  for at in 0..parade.procession.units.size { draw_unit(edit picture, parade, at) }

  // The deck comes last, so that nothing can hide where it is.
  draw_deck(edit picture, parade.deck)
  picture
}

fn draw_landscape(edit picture: Picture, parade: Parade) {
  road = y_of(deck.bank_level)
  for x in 0..picture.width {
    column = x - bridge_x(picture.width)
    if (x + parade.clock / 40) % 37 < 9 { picture.paint_down(x, 4, 6, :cloud) }
    if 2 < (x + parade.clock / 40) % 37 < 7 { picture.paint_down(x, 2, 4, :cloud) }
    surface = surface_y(parade, column)
    picture.paint(x, surface, :surface)
    picture.paint_down(x, surface + 1, waterline + 2, :shallows)
    picture.paint_down(x, waterline + 2, height, :water)
    if not 0 <= column < column_count {
      picture.paint(x, road, :grass)
      picture.paint_down(x, road + 1, height, :earth)
    }
  }
}

// A tank is a round drum, seen end on, with a post up to the roadway.
fn draw_tank(edit picture: Picture, parade: Parade, pontoon: Int) {
  first = pontoon * span_columns
  road = y_of(parade.deck.level(first + span_columns / 2))

  // The river is drawn too shallow for the deck's whole swing. So the post gives, and the drum
  // neither leaves the water nor reaches the bottom, where it would look like a pier.
  bottom = (road + tank_depth).clamp(waterline + 1, height - 3)
  top = bottom + 1 - sprites.tank.size
  shows_swell = picture.coloring.tanks_show_swell
  for across in 0..sprites.tank[0].size {
    x = bridge_x(picture.width) + first + across
    surface = if shows_swell { surface_y(parade, first + across) } else { waterline }
    for y in y_of(parade.deck.level(first + across)) + 1..=bottom {
      // The sprite's top row is repeated for the length of the post.
      ink = Outfit { costume: :tank }.ink(sprites.tank[max(y - top, 0)][across]) else continue
      picture.paint(x, y, if y < surface { ink } else { :sunken })
    }
  }
}

fn draw_deck(edit picture: Picture, deck: Deck) {
  claim if picture.width >= 80 and picture.height() == height {
    every column in 0..column_count { shows_road(picture, deck, column) }
  }

  for column in 0..column_count {
    ink = if deck.is_awash(column) { Ink.wet_planks } else { Ink.planks }
    picture.paint(bridge_x(picture.width) + column, y_of(deck.level(column)), ink)
  }
}

fn draw_unit(edit picture: Picture, parade: Parade, at: Size) {
  unit = parade.procession.units[at]
  costume = sprites.costume(unit.kind, at)
  if unit.kind is :float {
    cart = sprites.cart(parade.procession.units[..at].count(ahead => ahead.kind is :float))
    stand(edit picture, parade.deck, unit.first_column() - sprites.cart_offset, cart, Outfit {
      costume,
    })
  }

  for rank in 0..rank_count {
    is_knee_up = footfalls.tread(unit.order, rank, parade.clock) < 0.0
    outfit = Outfit { costume, boots: if parade.wet_ranks[at][rank] { :wet_boot } else { :boot } }
    column = unit.rank_column(rank)
    if parade.deck.is_awash(column) { splash(edit picture, column, parade.clock) }
    stand(edit picture, parade.deck, column, sprites.person(unit.kind, is_knee_up), outfit)
  }
}

fn splash(edit picture: Picture, column: Int, clock: Size) {
  x = bridge_x(picture.width) + column
  for side in [-1, 1] {
    picture.paint(x + side, waterline - 1 - clock / 3 % 2, :foam)
  }
}

// Draws a sprite with the middle of its bottom row resting on the roadway in this column.
fn stand(edit picture: Picture, deck: Deck, column: Int, sprite: [Str], outfit: Outfit) {
  top = y_of(deck.level(column)) - sprite.size
  for down, line in sprite {
    left = bridge_x(picture.width) + column - line.size / 2
    for across, letter in line.bytes {
      if outfit.ink(letter) is some(ink) { picture.paint(left + across, top + down, ink) }
    }
  }
}
