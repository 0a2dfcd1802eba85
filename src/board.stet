// What the player sees during a crossing: the marks so far, the keeper's call, the scene, and a
// panel for each unit.
import extra/tui { Color, Frame, Style }
import ./coloring { Coloring }
import ./footfalls
import ./forecast
import ./game { Game }
import ./inks { Ink }
import ./judges
import ./parade { Parade }
import ./scene
import ./weight

// There's no row to spare, so the call and the tags are laid over the top of the sky.
const scene_row = 1
const call_row = scene_row
const tags_row = call_row + 1
const loads_row = scene_row + scene.rows
const ripple_row = loads_row + 1
const panels_row = ripple_row + 1
const panel_width = 10
const gauge_width = 12

// In centimetres a second. A ripple this strong is enough to dip a float's crew.
const strong_ripple = 80.0

const plain = Style {}
const faint = Style { dim: true }
const wet = Style { color: :cyan, bold: true }
const urgent = Style { color: :yellow, bold: true }

const highlight = Style {
  color: Ink.gold.color(),
  background: Ink.boot.color(),
  reverse: true,
  bold: true,
}

pub fn draw(edit frame: Frame, game: Game, coloring: Coloring) {
  draw_heading(edit frame, game)
  scene.draw(game.parade, frame.columns, coloring).put(edit frame, scene_row)
  if not game.is_over() { draw_call(edit frame, game) }
  draw_loads(edit frame, game.parade)
  draw_ripple(edit frame, game)
  for at, wet_in in forecast.seconds_until_wet(game.parade) {
    draw_tag(edit frame, game, at)
    draw_panel(edit frame, game, at, wet_in)
  }
}

fn tonnes(kilograms: Int) -> Text { (F64(kilograms) / 1000.0).to_fixed(1) }

fn draw_heading(edit frame: Frame, game: Game) {
  card = game.parade.card()
  frame.put(1, 0, game.event.title, Style { bold: true })
  marks = "Tight ranks {card.tight_ranks}   Steady marching {card.steady_marching}   "
  boots = "Wet boots {card.wet_boots}"
  frame.put(frame.columns - 1 - boots.size - marks.size, 0, marks, plain)
  frame.append(boots, if card.wet_boots > 0 { wet } else { plain })
}

// The pointer makes the call stand out even on a terminal that has no bold or faint text.
fn draw_call(edit frame: Frame, game: Game) {
  frame.put(0, call_row, " ".repeat(frame.columns), plain)
  (pointer, style) = if game.is_call_waiting() { (">>", urgent) } else { ("  ", faint) }
  frame.put(1, call_row, "{pointer} Keeper: {game.call}", style)
}

fn draw_loads(edit frame: Frame, parade: Parade) {
  left = scene.bridge_x(frame.columns)
  frame.put(left - 14, loads_row, "Load, tonnes", faint)
  for pontoon, kilograms in footfalls.weights(parade.procession.units) {
    style = if kilograms == 0 { faint } else { Style { bold: kilograms >= 1500 } }
    frame.put(left + pontoon * scene.span_columns + 1, loads_row, tonnes(kilograms), style)
  }
}

fn draw_ripple(edit frame: Frame, game: Game) {
  // The gauge is half full when the ripple is strong.
  part = game.parade.deck.ripple / (2.0 * strong_ripple)
  filled = (part * F64(gauge_width)).to_int_clamped(0, gauge_width)
  color: Color = if part < 0.5 { :green } else if part < 0.75 { :yellow } else { :red }
  frame.put(scene.bridge_x(frame.columns) - 14, ripple_row, "Ripple ", faint)
  frame.append("■".repeat(filled), Style { color })
  frame.append("·".repeat(gauge_width - filled) + "  ", faint)
  if game.is_paused {
    frame.append("Paused. You can still give orders.", Style { bold: true })
  } else if not game.is_over() and game.parade.deck.is_awash_anywhere() {
    frame.append("The deck is under water!", Style { color: :yellow })
  }
}

// The unit's number and its order float in the sky above it.
fn draw_tag(edit frame: Frame, game: Game, at: Size) {
  unit = game.parade.procession.units[at]
  if unit.has_crossed() { return }
  tag = " {at + 1} {unit.order.tag} "
  middle = scene.bridge_x(frame.columns) + unit.first_column() - unit.kind.length / weight.metre / 2
  in_sky = Style { color: Ink.navy.color(), background: Ink.sky.color() }
  frame.put(
    middle - tag.size / 2,
    tags_row,
    tag,
    if at == game.picked { highlight } else { in_sky },
  )
}

// The panels are in the same order as the units, with the leader's on the right.
fn draw_panel(edit frame: Frame, game: Game, at: Size, wet_in: Int?) {
  units = game.parade.procession.units
  unit = units[at]
  x = (frame.columns + units.size * panel_width) / 2 - (at + 1) * panel_width
  name = "{at + 1} {unit.kind.title}".pad_end(panel_width - 1)
  if unit.has_crossed() {
    frame.put(x, panels_row, name, faint)
    frame.put(x, panels_row + 1, "across", faint)
  } else {
    frame.put(x, panels_row, name, if at == game.picked { highlight } else { Style { bold: true } })
    frame.put(x, panels_row + 1, unit.order.tag, plain)
    if game.parade.procession.is_held_up(at) {
      frame.put(x, panels_row + 2, "held up", Style { color: :yellow })
    } else {
      (gap, style) = describe_gap(game.parade.procession.gap_ahead(at))
      frame.put(x, panels_row + 2, gap, style)
    }
  }

  wet_boots = game.parade.unit_wet_boots(at)
  if wet_boots > 0 {
    frame.put(x, panels_row + 3, "{wet_boots} wet", wet)
  } else {
    frame.put(x, panels_row + 3, "{tonnes(unit.kind.weight)} t", faint)
  }

  if wet_in is some(seconds) { frame.put(x, panels_row + 4, "wet in {seconds}s", urgent) }
}

// The colour says what the judges think of the gap.
fn describe_gap(gap_ahead: Int?) -> (Text, Style) {
  gap = gap_ahead else return ("leading", faint)
  metres = gap.ceil_div(weight.metre)
  style = Style {
    color: if gap <= judges.tight_gap {
      :green
    } else if gap < judges.lost_gap {
      :yellow
    } else {
      :red
    },
  }

  (if metres < 100 { "gap {metres} m" } else { "far back" }, style)
}
