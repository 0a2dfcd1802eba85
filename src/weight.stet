// Where the bridge's joints are, and how a load is shared among the pontoons between them.
//
// Places along the route are in centimetres from the near end of the bridge.

pub const metre = 100
pub const pontoon_count = 12

// Each pontoon carries one span of deck, from one joint to the next.
pub const span_length = 5 * metre
pub const bridge_length = pontoon_count * span_length

pub type Kilograms = Int where 0 <= it <= 100_000
pub type Length = Int where 0 < it <= bridge_length

// A weight that's spread evenly from `rear` to `rear + length`.
pub data Load { weight: Kilograms, rear: Int, length: Length }

// The kilograms on each pontoon, starting from the near bank.
pub type Shares = List<Int> where it.size == pontoon_count

// Returns how much of the load's weight lies before this place.
fn Load.weight_before(self, place: Int) -> Int {
  if place <= @rear { return 0 }
  if place >= @rear + @length { return @weight }
  @weight * (place - @rear) / @length
}

// The centimetres of the load that lie between two places.
spec fn overlap(load: Load, from: Int, to: Int) -> Int {
  max(0, min(load.rear + load.length, to) - max(load.rear, from))
}

// Whether `share` is the weight of that stretch of the load, to within a kilogram.
spec fn is_fair(share: Int, load: Load, from: Int, to: Int) -> Bool {
  (share - 1) * load.length < load.weight * overlap(load, from, to) < (share + 1) * load.length
}

// The whole kilograms of the load that lie before a place.
spec fn part_before(load: Load, place: Int) -> Int {
  load.weight * max(0, min(place - load.rear, load.length)) / load.length
}

// The whole kilograms of the load that lie between two places. The rules below are stated in terms
// of this, and its own claims say what that comes to.
spec fn part_between(load: Load, from: Int, to: Int) -> Int {
  // It's right to within a kilogram, and exact for all of the load or none of it.
  claim if from <= to { is_fair(result, load, from, to) }
  claim if from <= load.rear and load.rear + load.length <= to { result == load.weight }
  claim if from <= to and overlap(load, from, to) == 0 { result == 0 }

  part_before(load, to) - part_before(load, from)
}

// Returns how much of the load's weight lies between two places. Rounding at the places, and not
// within the stretch, gives what one stretch loses to the next.
fn Load.weight_between(self, from: Int, to: Int) -> Int {
  require from <= to
  claim result == part_between(self, from, to)

  @weight_before(to) - @weight_before(from)
}

pub fn Load.shares(self) -> Shares {
  // Each pontoon takes the part that's above it.
  claim every pontoon, share in result {
    share == part_between(self, pontoon * span_length, (pontoon + 1) * span_length)
  }

  // Nothing is lost at the joints: together they take all that's between the banks.
  claim result.sum() == part_between(self, 0, bridge_length)

  var shares = List<Int>()
  for pontoon in 0..pontoon_count {
    shares.push(@weight_between(pontoon * span_length, (pontoon + 1) * span_length))
  }

  shares
}

// Whether each pontoon has the parts of these loads that are above it, and all of them together
// have everything that's between the banks.
pub spec fn carries(shares: [Int], loads: [Load]) -> Bool {
  shares.sum() == loads.sum(load => part_between(load, 0, bridge_length))
    and every pontoon, share in shares {
      share
        == loads.sum(load => part_between(load, pontoon * span_length, (pontoon + 1) * span_length))
    }
}

// Returns what each pontoon carries when all of these loads are on the route at once.
pub fn combined(loads: [Load]) -> Shares {
  claim carries(result, loads)

  var totals = List.filled(pontoon_count, 0)
  for load in loads {
    for pontoon, share in load.shares() { totals[pontoon] += share }
  }

  totals
}
