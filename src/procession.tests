import ./crossings { Move, Playable }

test "the units form up on the near bank, two metres apart" {
  procession = Procession.new([:band, :float, :dancers])
  expect procession.units.map(unit => unit.front) == [-600, -1700, -3100]
  expect procession.gap_ahead(0) is none and procession.gap_ahead(2) == 200
}

test "each order has its own pace" {
  distances = Order.all.map(order => {
    var procession = Procession.new([:band])
    procession.command(0, order)
    procession.play_for(5s)
    procession.units[0].front - starting_line
  })

  expect distances == [1000, 1600, 900, 0, 0]
}

test "units that hurry queue up behind one that has stopped, and follow when it goes on" {
  var procession = Procession.new([:float, :band, :dancers])
  procession.command(0, each(Order.halt, Order.mark_time))
  procession.command(1, :hurry)
  procession.command(2, :hurry)
  procession.play_for(10s)
  expect procession.units.map(unit => unit.front) == [-600, -1900, -2900]

  procession.command(0, :march)
  procession.play_for(500ms)
  expect procession.units.map(unit => unit.front) == [-500, -1800, -2800]
}

test "a unit that has crossed marches on, whatever it's told" {
  var procession = Procession.new([:band, :band])
  procession.command(0, :hurry)
  procession.play_for(23.45s)
  procession.command(0, :halt)
  expect procession.units[0].has_crossed() and procession.units[0].order == :march
  expect not procession.has_crossed()
  procession.play_for(20s)
  expect procession.has_crossed()
}

test "no orders make units pass or touch" (moves: List<Move>) {
  var procession = Procession.new([:band, :float, :dancers, :float])
  for move in moves {
    for _ in 0..move.ticks_before {
      procession.advance()
      for at in 1..4 {
        expect procession.units[at].front < procession.units[at - 1].rear()
      }
    }

    procession.give_order_of(move)
  }
}

test "an order stands until the unit has crossed, even while it's held up" {
  var procession = Procession.new([:band, :band])
  procession.command(0, :break_step)
  procession.command(1, :hurry)
  procession.play_for(41.65s)
  expect procession.gap_ahead(1) == 100
  expect procession.units.map(unit => unit.order) == [:break_step, :hurry]
  procession.advance()
  expect procession.units.map(unit => unit.order) == [:march, :hurry]
}
