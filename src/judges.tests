import ./units { Kind }

type Crossing { procession: Procession, judges: Judges = Judges.new() }

fn two_bands() -> Crossing { Crossing { procession: Procession.new([:band, :band]) } }

fn Crossing.run(edit self, first: Order, second: Order, ticks: Int) {
  @procession.command(0, first)
  @procession.command(1, second)
  for _ in 0..ticks {
    before = copy @procession
    @procession.advance()
    @judges.watch(before, @procession)
  }
}

fn Crossing.marks(self) -> (Int, Int) {
  card = @judges.card(2, 0)
  (card.tight_ranks, card.steady_marching)
}

fn Crossing.finish(edit self, order: Order) -> (Int, Int) {
  @run(order, order, 1500)
  @marks()
}

test "a close, steady march earns every mark, and other gaits earn less" {
  marks = [Order.march, Order.hurry, Order.break_step].map(order => {
    var crossing = two_bands()
    crossing.finish(order)
  })

  expect marks == [(50, 50), (50, 20), (50, 15)]
}

test "a wider gap earns less, and a wait on the bank isn't a fault" {
  marks = [10, 60, 110, 300].map(wait => {
    var crossing = two_bands()
    crossing.run(:march, :halt, wait)
    crossing.finish(:march)
  })

  expect marks == [(50, 50), (25, 50), (0, 50), (0, 50)]
}

test "halting on the bridge costs more than marking time" {
  marks = [Order.mark_time, Order.halt].map(order => {
    var crossing = two_bands()
    crossing.run(:march, :march, 300)
    crossing.run(order, order, 240)
    crossing.finish(:march)
  })

  expect marks == [(50, 47), (50, 40)]
}

// Returns what one more tick under these orders adds to the credits and the faults.
fn Crossing.next_tick(edit self, first: Order, second: Order) -> (Int, Int, Int) {
  @judges = Judges.new()
  @run(first, second, 1)
  (@judges.tight_credit, @judges.steady_credit, @judges.faults)
}

test "being held up costs 15% of a march, as marking time does" {
  var crossing = two_bands()
  crossing.run(:march, :march, 300)
  crossing.run(:mark_time, :march, 10)
  order = each(Order.march, Order.hurry, Order.break_step, Order.mark_time)
  expect crossing.next_tick(:mark_time, order) == (0, 0, 150 + 150)
  expect crossing.next_tick(:halt, order) == (0, 0, 500 + 150)
  expect crossing.next_tick(:mark_time, :halt) == (0, 0, 150 + 500)
}

test "standing is a fault while any part of the unit is on the bridge" {
  (front, is_fault) =
    each((-10, false), (0, false), (10, true), (6000, true), (6010, true), (6890, true))
  (order, cost) = each((Order.halt, 500), (Order.mark_time, 150))
  var crossing = two_bands()
  crossing.run(:march, :halt, (front + 600) / 10)
  expect crossing.procession.units[0].front == front
  expect crossing.next_tick(order, :halt) == (0, 0, if is_fault { cost } else { 0 })
}

test "a unit that stands earns nothing while another moves" {
  var crossing = two_bands()
  crossing.run(:march, :march, 300)
  expect crossing.next_tick(:march, :halt) == (0, 1000, 500)
  expect crossing.next_tick(:halt, :march) == (1000, 1000, 500)
}

// The marking as NOTES.md and README.md give it, a centimetre at a time.
type Tally { tight: Int = 0, steady: Int = 0 }

fn Tally.watch(edit self, before: Procession, after: Procession) {
  for at, unit in before.units {
    front = after.units[at].front
    if front == unit.front and front > 0 and front - unit.kind.length < 6000 {
      @steady -= 10 * (if unit.order is :halt { 50 } else { 15 })
    }

    for place in unit.front..front {
      if not 0 <= place < 6000 { continue }
      @steady += if unit.order is :march { 100 } else if unit.order is :hurry { 40 } else { 30 }
      if at > 0 {
        @tight += ((1300 - (after.units[at - 1].rear() - front)) / 10).clamp(0, 100)
      }
    }
  }
}

type Lineup = List<Kind> where 2 <= it.size <= 8

test "the marks agree with a plain tally, whatever the orders" (
  kinds: Lineup,
  head_start: u8,
  orders: List<(u8, Order, u8)>,
) {
  var procession = Procession.new(kinds), judges = Judges.new(), tally = Tally {}
  opening: List<(u8, Order, u8)> = List.filled(4, (0, :march, head_start))
  for (choice, order, ticks) in opening + orders.first_items(20) {
    procession.command(choice % kinds.size, order)
    for _ in 0..ticks {
      before = copy procession
      procession.advance()
      judges.watch(before, procession)
      tally.watch(before, procession)
    }

    expect judges.tight_credit == tally.tight
      and judges.steady_credit - judges.faults == tally.steady
    card = judges.card(kinds.size, 0)
    expect card.tight_ranks == tally.tight / (12_000 * (kinds.size - 1))
    expect card.steady_marching == max(tally.steady, 0) / (12_000 * kinds.size)
  }
}

test "standing about never raises a mark, or takes one below 0" {
  var crossing = two_bands()
  crossing.run(:break_step, :break_step, 400)
  order = each(Order.mark_time, Order.halt)
  for _ in 0..100 {
    (tight, steady) = crossing.marks()
    crossing.run(order, order, 20)
    expect crossing.marks().0 == tight and crossing.marks().1 <= steady
  }

  expect crossing.marks().1 == 0
}

test "each wet boot takes one off the score, which decides the prize" {
  cards = [0, 15, 16, 30, 31, 50, 51, 95].map(wet_boots => {
    Card { tight_ranks: 48, steady_marching: 42, wet_boots }
  })

  expect cards.map(card => card.score()) == [90, 75, 74, 60, 59, 40, 39, -5]
  expect cards.map(card => card.prize()?.name else "none")
    == ["gold", "gold", "silver", "silver", "bronze", "bronze", "none", "none"]
}
