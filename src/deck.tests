fn pressing(pontoon: Size, kilograms: F64) -> Forces {
  var forces = [0.0; pontoon_count]
  forces[pontoon] = kilograms
  forces
}

fn settled(forces: Forces) -> Deck {
  var deck = Deck.new()
  for _ in 0..4000 { deck.advance(forces) }
  deck
}

test "an empty deck lies level with the banks" {
  deck = settled([0.0; pontoon_count])
  for column in -3..column_count + 3 { expect deck.level(column) == 5 }
}

test "the pontoons displace the whole weight, wherever it stands" {
  deck = settled(pressing(each(0..pontoon_count), 3000.0))
  var displaced = 0.0
  for at, pontoon in deck.pontoons { displaced += buoyancy(at) * pontoon.sink }
  expect (displaced - 3000.0).abs() < 0.001
}

test "a weight makes a dip that's deepest beneath it, and leaves the banks alone" {
  deck = settled(pressing(5, 6000.0))
  expect [-1, 12, 17, 22, 27, 32, 37, 42, 60].map(column => deck.level(column))
    == [5, 4, 3, 2, -1, 2, 3, 4, 5]
  expect deck.is_awash(27) and not deck.is_awash(25)
}

test "a knock reaches each pontoon later than the one before, and then dies away" {
  var deck = Deck.new(), arrivals = [0; pontoon_count]
  var first_speed = 0.0
  for clock in 1..=1200 {
    deck.advance(pressing(0, if clock == 1 { 20_000.0 } else { 0.0 }))
    if clock == 1 { first_speed = deck.top_speed() }
    for at, pontoon in deck.pontoons {
      if arrivals[at] == 0 and pontoon.sink.abs() > 2.0 { arrivals[at] = clock }
    }
  }

  for at in 1..pontoon_count { expect arrivals[at] > arrivals[at - 1] }

  // Drag takes an eighth of the motion each second, which leaves 1/1800 of it after a minute.
  expect deck.top_speed() < first_speed / 1800.0
}
