import ./crossings { Playable, parade_at, ticks_in }
import ./judges { Card }
import ./parade { Parade }
import ./units { Order }

// What a careful player would do: hold a float on the bank until the float ahead is well clear, and
// have the others break step while a float is out in the middle.
fn careful_order(parade: Parade, at: Size) -> Order {
  units = parade.procession.units
  unit = units[at]
  if unit.kind is :float {
    is_crowding =
      parade.procession.gap_ahead(at) is some(gap) and gap < 1200 and units[at - 1].kind is :float
    return if is_crowding and unit.front < 0 { :mark_time } else { :march }
  }

  is_laden = units.any(other => other.kind is :float and other.front > 600 and other.rear() < 4400)
  if is_laden and unit.front > 0 { :break_step } else { :march }
}

// Orders are given only once a second, as a person could.
fn play(event: Event, choose: fn(Parade, Size) -> Order) -> Card {
  var parade = Parade.new(event.lineup())
  while not parade.procession.has_crossed() {
    for at in 0..parade.procession.units.size { parade.command(at, choose(parade, at)) }
    parade.play_for(1s)
  }

  parade.card()
}

test "every parade can be brought over dry, for gold" {
  card = play(each(Event.all), careful_order)
  expect card.wet_boots == 0 and card.prize() == :gold
}

test "just watching wins nothing" {
  expect play(each(Event.all), (_, _) => :march).prize() is none
}

test "no one order for the whole parade wins gold" {
  order = each(Order.hurry, Order.break_step)
  expect play(each(Event.all), (_, _) => order).prize() != :gold
}

// The first crossing in README.md relies on this.
test "breaking step at any moment in the fête's first five seconds earns the same card" {
  for ticks in 0..=ticks_in(5s) {
    expect parade_at(:fete, 50ms * ticks).crossed_under(:break_step).card()
      == Card { tight_ranks: 50, steady_marching: 15, wet_boots: 0 }
  }
}

test "each parade is what its blurb says" {
  expect Event.all.map(event => event.lineup().size) == [5, 6, 8]
  expect Event.market_day.lineup()[2..4] == [:float, :float]
  expect Event.carnival.lineup().count(kind => kind is :float) == 4
}
