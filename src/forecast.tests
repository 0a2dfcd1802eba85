import ./programme { Event }
import ./units { Order }

fn watched(event: Event, ticks: Int) -> Parade {
  var parade = Parade.new(event.lineup())
  for _ in 0..ticks { parade.advance() }
  parade
}

test "a wetting is forecast from exactly 9 seconds before, and the time is rounded up" {
  // The float's crew get wet at 30.7 s.
  expect watched(:fete, 613).wet_boots() == 0 and watched(:fete, 614).wet_boots_in(2) == 10
  expect [433, 434, 453, 454, 593, 594, 613].map(tick => seconds_until_wet(watched(:fete, tick))[2])
    == [none, 9, 9, 8, 2, 1, 1]
}

// Plays on with no orders, a second at a time, and expects each unit to get wetter when it was said
// to.
fn check_comes_true(take parade: Parade) {
  said = seconds_until_wet(parade)
  boots = List.filled_by(said.size, at => parade.wet_boots_in(at))
  for second in 1..=9 {
    for _ in 0..20 { parade.advance() }
    for at, forecast in said {
      expect (parade.wet_boots_in(at) > boots[at]) == (forecast is some(due) and due <= second)
    }
  }
}

test "the forecast comes true all through a crossing" {
  var parade = Parade.new(each(Event.all).lineup())
  while not parade.procession.has_crossed() {
    check_comes_true(parade)
    for _ in 0..17 { parade.advance() }
  }
}

test "the forecast comes true after any orders" (event: Event, orders: List<(u8, Order, u8)>) {
  var parade = watched(event, 400)
  for (choice, order, ticks) in orders.first_items(8) {
    for _ in 0..ticks { parade.advance() }
    parade.command(choice % event.lineup().size, order)
    check_comes_true(parade)
  }
}
