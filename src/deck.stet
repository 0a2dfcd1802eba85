// How the pontoons bob, and how high that leaves the deck.
//
// Each pontoon is a mass that the water pushes up and its neighbours pull on, so a disturbance
// travels along the row. Heights are in centimetres, and forces in kilograms of weight.
import ./weight { bridge_length, metre, pontoon_count, span_length }

pub const tick = 50ms
pub const ticks_per_second = 1000 / tick.ms()

// These are tuned together, so that the deck resonates at the beat of a march.
const inertia = 1.8     // The force that speeds a pontoon up by 1 cm/s in each second.
const drag = 0.45       // The water's force against a speed of 1 cm/s.
const stiffness = 90.0  // A joint's force for each centimetre between its two pontoons.

// The height of the banks and the empty deck above the water.
const freeboard = 50.0

// The deck is drawn, and boots are judged, on one grid. Its columns are a metre wide and its levels
// this tall. Level 0 is the first above the waterline.
const level_height = 9.0
pub const column_count = bridge_length / metre
pub type Level = Int where -8 <= it <= 10  // This is as far as the picture reaches.
pub const bank_level = level_of(0.0)

fn level_of(sink: F64) -> Level {
  // The levels below 0 are for a deck that has sunk by more than its height above the water.
  claim if -1e6 <= sink <= freeboard { result >= 0 }
  claim if freeboard + 0.001 <= sink <= 1e6 { result < 0 }

  ((freeboard - sink) / level_height).floor().to_int_clamped(-8, 10)
}

// Both are downward, from where the pontoon floats when it's empty.
data Pontoon { sink: F64 = 0.0, speed: F64 = 0.0 }

pub type Forces = [F64; pontoon_count]

pub type Deck {
  pontoons: [Pontoon; pontoon_count],
  // The top speed that a pontoon has had lately. It fades slowly, since the pontoons of a ripple
  // are all nearly still twice in each swing.
  pub readonly ripple: F64 = 0.0,
}

pub fn Deck.new() -> Deck { Deck { pontoons: [Pontoon {}; pontoon_count] } }

// The water's force for each centimetre that a pontoon sinks. The banks take nothing from the deck,
// and the end pontoons have only one neighbour to help them, so their tanks are larger.
fn buoyancy(pontoon: Int) -> F64 {
  if is_end(pontoon) { 120.0 } else { 30.0 }
}

fn is_end(pontoon: Int) -> Bool { pontoon == 0 or pontoon == pontoon_count - 1 }

// Moves the pontoons on by one tick, under these downward forces.
pub fn Deck.advance(edit self, take forces: Forces) {
  for joint in 1..pontoon_count {
    pull = stiffness * (@pontoons[joint].sink - @pontoons[joint - 1].sink)
    forces[joint - 1] += pull
    forces[joint] -= pull
  }

  // The new speed moves the pontoon. With the old one, every ripple would grow without end.
  seconds = tick.float_seconds()
  for at, edit pontoon in @pontoons {
    force = forces[at] - buoyancy(at) * pontoon.sink - drag * pontoon.speed
    pontoon.speed += force / inertia * seconds
    pontoon.sink += pontoon.speed * seconds
  }

  @ripple = max(@top_speed(), 0.985 * @ripple)
}

// Returns the deck as `advance` would leave it, since a claim can't call a method that edits.
pub fn Deck.advanced(self, forces: Forces) -> Deck {
  var next = self
  next.advance(forces)
  next
}

// The deck runs straight from the middle of one pontoon to the next, and on up to each bank.
fn Deck.sink_at(self, place: Int) -> F64 {
  half = span_length / 2
  from_far_bank = bridge_length - place
  if place <= 0 or from_far_bank <= 0 { return 0.0 }
  if place < half { return @pontoons[0].sink * F64(place) / F64(half) }
  if from_far_bank <= half {
    return @pontoons[pontoon_count - 1].sink * F64(from_far_bank) / F64(half)
  }

  behind = (place - half) / span_length
  part = F64((place - half) % span_length) / F64(span_length)
  @pontoons[behind].sink * (1.0 - part) + @pontoons[behind + 1].sink * part
}

// Returns the level of the roadway in this column, on the bridge or on either bank.
pub fn Deck.level(self, column: Int) -> Level {
  // Nobody gets wet on a bank.
  claim if not 0 <= column < column_count { result >= 0 }

  level_of(@sink_at(column * metre + metre / 2))
}

// Returns how far the roadway in this column is above the water, before it's rounded to a level.
pub fn Deck.height(self, column: Int) -> F64 { freeboard - @sink_at(column * metre + metre / 2) }

pub fn Deck.is_awash(self, column: Int) -> Bool { @level(column) < 0 }

pub fn Deck.is_awash_anywhere(self) -> Bool {
  for column in 0..column_count {
    if @is_awash(column) { return true }
  }

  false
}

// Returns the speed of the fastest pontoon, in centimetres a second.
pub fn Deck.top_speed(self) -> F64 {
  var fastest = 0.0
  for pontoon in @pontoons { fastest = max(fastest, pontoon.speed.abs()) }
  fastest
}
