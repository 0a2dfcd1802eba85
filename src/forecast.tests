import ./crossings { Move, Playable, parade_at }
import ./programme { Event }

test "a wetting is forecast from exactly 9 seconds before, and the time is rounded up" {
  // The float's crew get wet at 30.7 s.
  expect parade_at(:fete, 30.65s).wet_boots() == 0
    and parade_at(:fete, 30.7s).unit_wet_boots(2) == 10
  times = [21.65s, 21.7s, 22.65s, 22.7s, 29.65s, 29.7s, 30.65s]
  expect times.map(time => seconds_until_wet(parade_at(:fete, time))[2]) == [none, 9, 9, 8, 2, 1, 1]
}

// Plays on with no orders, a second at a time, and expects each unit to get wetter when it was said
// to.
fn check_comes_true(take parade: Parade) {
  said = seconds_until_wet(parade)
  boots = List.filled_by(said.size, at => parade.unit_wet_boots(at))
  for second in 1..=9 {
    parade.play_for(1s)
    for at, forecast in said {
      expect (parade.unit_wet_boots(at) > boots[at]) == (forecast is some(due) and due <= second)
    }
  }
}

test "the forecast comes true all through a crossing" {
  var parade = Parade.new(each(Event.all).lineup())
  while not parade.procession.has_crossed() {
    check_comes_true(parade)
    parade.play_for(850ms)
  }
}

test "the forecast comes true after any orders" (event: Event, moves: List<Move>) {
  var parade = parade_at(event, 20s)
  for move in moves.first_items(8) {
    parade.play_move(move)
    check_comes_true(parade)
  }
}
