fn pressing(pontoon: Size, kilograms: F64) -> Forces {
  var forces = [0.0; pontoon_count]
  forces[pontoon] = kilograms
  forces
}

fn settled(forces: Forces) -> Deck {
  var deck = Deck.new()
  for _ in 0..4000 { deck.advance(forces) }
  deck
}

test "an empty deck lies level with the banks" {
  deck = settled([0.0; pontoon_count])
  for column in -3..column_count + 3 { expect deck.level(column) == 5 }
}

test "the pontoons displace the whole weight, wherever it stands" {
  deck = settled(pressing(each(0..pontoon_count), 3000.0))
  var displaced = 0.0
  for at, pontoon in deck.pontoons { displaced += buoyancy(at) * pontoon.sink }
  expect (displaced - 3000.0).abs() < 0.001
}

test "a weight makes a dip that's deepest beneath it, and leaves the banks alone" {
  deck = settled(pressing(5, 6000.0))
  expect [-1, 12, 17, 22, 27, 32, 37, 42, 60].map(column => deck.level(column))
    == [5, 4, 3, 2, -1, 2, 3, 4, 5]
  expect deck.is_awash(27) and not deck.is_awash(25)
}

test "a knock reaches each pontoon later than the one before, and then dies away" {
  var deck = Deck.new(), arrivals = [0; pontoon_count]
  var first_speed = 0.0
  for clock in 1..=1200 {
    deck.advance(pressing(0, if clock == 1 { 20_000.0 } else { 0.0 }))
    if clock == 1 { first_speed = deck.top_speed() }
    for at, pontoon in deck.pontoons {
      if arrivals[at] == 0 and pontoon.sink.abs() > 2.0 { arrivals[at] = clock }
    }
  }

  for at in 1..pontoon_count { expect arrivals[at] > arrivals[at - 1] }

  // Drag takes an eighth of the motion each second, which leaves 1/1800 of it after a minute.
  expect deck.top_speed() < first_speed / 1800.0
}

test "the deck is awash once it has sunk by more than 50 cm" {
  (sink, level) = each((41.0, 1), (41.1, 0), (50.0, 0), (50.1, -1), (1000.0, -8), (-1000.0, 10))
  deck = Deck { pontoons: [Pontoon { sink }; pontoon_count] }
  expect deck.level(27) == level and deck.is_awash(27) == (level < 0)
}

test "the exact height is taken in the middle of a column, as the level is" {
  var deck = Deck.new()
  deck.pontoons[5].sink = 60.0
  expect [-1, 22, 27, 60].map(column => deck.height(column)) == [50.0, 50.0, -10.0, 50.0]
  expect (deck.height(26) - 2.0).abs() < 0.001
}

test "the roadway runs straight from bank to pontoon to pontoon" {
  var deck = Deck.new()
  for at, edit pontoon in deck.pontoons { pontoon.sink = 10.0 * F64(at + 1) }
  expect [0, 125, 250, 500, 750, 875, 5500, 5750, 5875, 6000].map(place => deck.sink_at(place))
    == [0.0, 5.0, 10.0, 15.0, 20.0, 22.5, 115.0, 120.0, 60.0, 0.0]
}

test "the two end pontoons are four times as buoyant as the rest" {
  for pontoon in 0..12 {
    expect buoyancy(pontoon) == buoyancy(5) * (if pontoon is 0 | 11 { 4.0 } else { 1.0 })
  }
}

test "a pontoon that's rising counts toward the ripple" {
  var deck = Deck.new()
  deck.advance(pressing(5, -1800.0))
  expect (deck.ripple - 50.0).abs() < 0.001
}
