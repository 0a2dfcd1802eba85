test "a load within one span rests on that pontoon alone" {
  shares = Load { weight: 900, rear: 600, length: 300 }.shares()
  expect shares == [0, 900, 0, 0, 0, 0, 0, 0, 0, 0, 0, 0]
}

test "a load across two joints is shared to the last kilogram" {
  shares = Load { weight: 1000, rear: 400, length: 700 }.shares()
  expect shares == [142, 715, 143, 0, 0, 0, 0, 0, 0, 0, 0, 0]
}

test "each bank carries the part that stands on it" {
  expect Load { weight: 1000, rear: -750, length: 1000 }.shares().sum() == 250
  expect Load { weight: 1000, rear: 5400, length: 1000 }.shares().sum() == 600
  expect Load { weight: 1000, rear: -1000, length: 1000 }.shares().sum() == 0
  expect Load { weight: 1000, rear: 6000, length: 1000 }.shares().sum() == 0
}

test "an awkward weight stays whole at every centimetre of the crossing" {
  for rear in 0..=6000 - 1100 {
    expect Load { weight: 4999, rear, length: 1100 }.shares().sum() == 4999
  }
}

test "two loads on one span both count" {
  loads = [
    Load { weight: 600, rear: 100, length: 600 },
    Load { weight: 50, rear: 800, length: 100 },
  ]
  expect combined(loads) == [400, 250, 0, 0, 0, 0, 0, 0, 0, 0, 0, 0]
}
