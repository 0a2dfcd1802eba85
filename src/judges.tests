type Crossing { procession: Procession, judges: Judges = Judges.new() }

fn two_bands() -> Crossing { Crossing { procession: Procession.new([:band, :band]) } }

fn Crossing.run(edit self, first: Order, second: Order, ticks: Int) {
  @procession.command(0, first)
  @procession.command(1, second)
  for _ in 0..ticks {
    before = copy @procession
    @procession.advance()
    @judges.watch(before, @procession)
  }
}

fn Crossing.marks(self) -> (Int, Int) {
  card = @judges.card(2, 0)
  (card.tight_ranks, card.steady_marching)
}

fn Crossing.finish(edit self, order: Order) -> (Int, Int) {
  @run(order, order, 1500)
  @marks()
}

test "a close, steady march earns every mark, and other gaits earn less" {
  marks = [Order.march, Order.hurry, Order.break_step].map(order => {
    var crossing = two_bands()
    crossing.finish(order)
  })

  expect marks == [(50, 50), (50, 20), (50, 15)]
}

test "a wider gap earns less, and a wait on the bank isn't a fault" {
  marks = [10, 60, 110, 300].map(wait => {
    var crossing = two_bands()
    crossing.run(:march, :halt, wait)
    crossing.finish(:march)
  })

  expect marks == [(50, 50), (25, 50), (0, 50), (0, 50)]
}

test "halting on the bridge costs more than marking time" {
  marks = [Order.mark_time, Order.halt].map(order => {
    var crossing = two_bands()
    crossing.run(:march, :march, 300)
    crossing.run(order, order, 240)
    crossing.finish(:march)
  })

  expect marks == [(50, 47), (50, 40)]
}

test "standing about never raises a mark, or takes one below 0" {
  var crossing = two_bands()
  crossing.run(:break_step, :break_step, 400)
  order = each(Order.mark_time, Order.halt)
  for _ in 0..100 {
    (tight, steady) = crossing.marks()
    crossing.run(order, order, 20)
    expect crossing.marks().0 == tight and crossing.marks().1 <= steady
  }

  expect crossing.marks().1 == 0
}

test "each wet boot takes one off the score, which decides the prize" {
  cards = [0, 15, 16, 30, 31, 50, 51, 95].map(wet_boots => {
    Card { tight_ranks: 48, steady_marching: 42, wet_boots }
  })

  expect cards.map(card => card.score()) == [90, 75, 74, 60, 59, 40, 39, -5]
  expect cards.map(card => card.prize()?.name else "none")
    == ["gold", "gold", "silver", "silver", "bronze", "bronze", "none", "none"]
}
