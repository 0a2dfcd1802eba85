import ./crossings { Move, Playable }
import ./units { Kind }

// A procession and its judges, with no deck.
type Crossing { procession: Procession, judges: Judges = Judges.new() }

Crossing is Playable {
  fn play_tick(edit self) {
    before = copy @procession
    @procession.advance()
    @judges.watch(before, @procession)
  }

  fn give_order(edit self, at: Size, order: Order) { @procession.command(at, order) }
  fn unit_count(self) -> Size { @procession.units.size }
  fn has_ended(self) -> Bool { @procession.has_crossed() }
}

fn two_bands() -> Crossing { Crossing { procession: Procession.new([:band, :band]) } }

// Gives each of the two bands its order, and plays on.
fn Crossing.play_under(edit self, first: Order, second: Order, time: Duration) {
  @give_order(0, first)
  @give_order(1, second)
  @play_for(time)
}

fn Crossing.marks(self) -> (Int, Int) {
  card = @judges.card(2, 0)
  (card.tight_ranks, card.steady_marching)
}

fn Crossing.finish(edit self, order: Order) -> (Int, Int) {
  @play_under(order, order, 75s)
  @marks()
}

test "a close, steady march earns every mark, and other gaits earn less" {
  marks = [Order.march, Order.hurry, Order.break_step].map(order => {
    var crossing = two_bands()
    crossing.finish(order)
  })

  expect marks == [(50, 50), (50, 20), (50, 15)]
}

test "a wider gap earns less, and a wait on the bank isn't a fault" {
  marks = [500ms, 3s, 5.5s, 15s].map(wait => {
    var crossing = two_bands()
    crossing.play_under(:march, :halt, wait)
    crossing.finish(:march)
  })

  expect marks == [(50, 50), (25, 50), (0, 50), (0, 50)]
}

test "halting on the bridge costs more than marking time" {
  marks = [Order.mark_time, Order.halt].map(order => {
    var crossing = two_bands()
    crossing.play_under(:march, :march, 15s)
    crossing.play_under(order, order, 12s)
    crossing.finish(:march)
  })

  expect marks == [(50, 47), (50, 40)]
}

// Returns what one more tick under these orders adds to the credits and the faults.
fn Crossing.next_tick(edit self, first: Order, second: Order) -> (Int, Int, Int) {
  @judges = Judges.new()
  @play_under(first, second, 50ms)
  (@judges.tight_credit, @judges.steady_credit, @judges.faults)
}

test "being held up costs 15% of a march, as marking time does" {
  var crossing = two_bands()
  crossing.play_under(:march, :march, 15s)
  crossing.play_under(:mark_time, :march, 500ms)
  order = each(Order.march, Order.hurry, Order.break_step, Order.mark_time)
  expect crossing.next_tick(:mark_time, order) == (0, 0, 150 + 150)
  expect crossing.next_tick(:halt, order) == (0, 0, 500 + 150)
  expect crossing.next_tick(:mark_time, :halt) == (0, 0, 150 + 500)
}

test "standing is a fault while any part of the unit is on the bridge" {
  (front, is_fault) =
    each((-10, false), (0, false), (10, true), (6000, true), (6010, true), (6890, true))
  (order, cost) = each((Order.halt, 500), (Order.mark_time, 150))
  var crossing = two_bands()
  crossing.play_under(:march, :halt, 50ms * ((front + 600) / 10))
  expect crossing.procession.units[0].front == front
  expect crossing.next_tick(order, :halt) == (0, 0, if is_fault { cost } else { 0 })
}

test "a unit that stands earns nothing while another moves" {
  var crossing = two_bands()
  crossing.play_under(:march, :march, 15s)
  expect crossing.next_tick(:march, :halt) == (0, 1000, 500)
  expect crossing.next_tick(:halt, :march) == (1000, 1000, 500)
}

// The marking as NOTES.md and README.md give it, a centimetre at a time.
type Tally { tight: Int = 0, steady: Int = 0 }

fn Tally.watch(edit self, before: Procession, after: Procession) {
  for at, unit in before.units {
    front = after.units[at].front
    if front == unit.front and front > 0 and front - unit.kind.length < 6000 {
      @steady -= 10 * (if unit.order is :halt { 50 } else { 15 })
    }

    for place in unit.front..front {
      if not 0 <= place < 6000 { continue }
      @steady += if unit.order is :march { 100 } else if unit.order is :hurry { 40 } else { 30 }
      if at > 0 {
        @tight += ((1300 - (after.units[at - 1].rear() - front)) / 10).clamp(0, 100)
      }
    }
  }
}

type Lineup = List<Kind> where 2 <= it.size <= 8

test "the marks agree with a plain tally, whatever the orders" (
  kinds: Lineup,
  head_start: u8,
  moves: List<Move>,
) {
  var crossing = Crossing { procession: Procession.new(kinds) }, tally = Tally {}
  opening = List.filled(4, Move { ticks_before: head_start, unit: 0, order: :march })
  for move in opening + moves.first_items(21) {
    for _ in 0..move.ticks_before {
      before = copy crossing.procession
      crossing.play_tick()
      tally.watch(before, crossing.procession)
    }

    crossing.give_order_of(move)
    judges = crossing.judges
    expect judges.tight_credit == tally.tight
      and judges.steady_credit - judges.faults == tally.steady
    card = judges.card(kinds.size, 0)
    expect card.tight_ranks == tally.tight / (12_000 * (kinds.size - 1))
    expect card.steady_marching == max(tally.steady, 0) / (12_000 * kinds.size)
  }
}

test "standing about never raises a mark, or takes one below 0" {
  var crossing = two_bands()
  crossing.play_under(:break_step, :break_step, 20s)
  order = each(Order.mark_time, Order.halt)
  for _ in 0..100 {
    (tight, steady) = crossing.marks()
    crossing.play_under(order, order, 1s)
    expect crossing.marks().0 == tight and crossing.marks().1 <= steady
  }

  expect crossing.marks().1 == 0
}

test "each wet boot takes one off the score, which decides the prize" {
  cards = [0, 15, 16, 30, 31, 50, 51, 95].map(wet_boots => {
    Card { tight_ranks: 48, steady_marching: 42, wet_boots }
  })

  expect cards.map(card => card.score()) == [90, 75, 74, 60, 59, 40, 39, -5]
  expect cards.map(card => card.prize()?.name else "none")
    == ["gold", "gold", "silver", "silver", "bronze", "bronze", "none", "none"]
}
