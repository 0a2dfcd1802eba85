import ./programme { Event }
import ./units { Kind }

// Returns the different warnings that are given before the first boot is wet, in order.
fn warnings_while_dry(kinds: [Kind]) -> List<Warning> {
  var parade = Parade.new(kinds), warnings = List<Warning>()
  while parade.wet_boots() == 0 and not parade.procession.has_crossed() {
    if for_parade(parade) is some(warning) { warnings.push_unique(warning) }
    parade.advance()
  }

  warnings
}

test "a float by itself needs no warning" { expect warnings_while_dry([:float]).is_empty() }

test "two floats are warned of as soon as the first is on the bridge" {
  expect "{warnings_while_dry([:float, :float])[0]}" == "Floats 1 and 2 are too close. Hold 2 back."
}

test "in every parade, the wave is warned of before it wets a boot" {
  expect warnings_while_dry(each(Event.all).lineup()).has(:rippling)
}
