// How the tests set up a crossing and play it. They all do it the same way, whether they hold just
// the procession, or the parade, the game or the app around it.
import ./app { App }
import ./deck
import ./game { Game }
import ./parade { Parade }
import ./procession { Procession }
import ./programme { Event }
import ./units { Order }

// Returns the parade as it is at this time, if it's given no orders.
pub fn parade_at(event: Event, time: Duration) -> Parade {
  var parade = Parade.new(event.lineup())
  parade.play_for(time)
  parade
}

// Returns the game as it is at this time, if it's given no orders.
pub fn game_at(event: Event, time: Duration) -> Game {
  var game = Game.new(event)
  game.play_for(time)
  game
}

pub trait Playable {
  play_tick(edit self)
  give_order(edit self, at: Size, order: Order)
  unit_count(self) -> Size
  has_ended(self) -> Bool
}

pub fn ticks_in(time: Duration) -> Int {
  require time.ms() % deck.tick.ms() == 0

  time.ms() / deck.tick.ms()
}

pub fn Playable.play_for(edit self, time: Duration) {
  for _ in 0..ticks_in(time) { @play_tick() }
}

pub fn Playable.play_to_the_end(edit self) {
  while not @has_ended() { @play_tick() }
}

pub fn Playable.order_all(edit self, order: Order) {
  for at in 0..@unit_count() { @give_order(at, order) }
}

// Returns the crossing once the whole parade has gone over under this one order.
pub fn Playable.crossed_under(take self, order: Order) -> Self {
  @order_all(order)
  @play_to_the_end()
  self
}

// One move in a generated crossing: the player waits for some ticks, and then gives an order. The
// unit's number wraps round, so that a move suits a parade of any size.
pub data Move { ticks_before: u8, unit: u8, order: Order }

pub fn Playable.play_move(edit self, move: Move) {
  @play_for(deck.tick * move.ticks_before)
  @give_order_of(move)
}

// This is for a test that plays a move's ticks itself, to look at each one.
pub fn Playable.give_order_of(edit self, move: Move) {
  @give_order(move.unit % @unit_count(), move.order)
}

Procession is Playable {
  fn play_tick(edit self) { @advance() }
  fn give_order(edit self, at: Size, order: Order) { @command(at, order) }
  fn unit_count(self) -> Size { @units.size }
  fn has_ended(self) -> Bool { @has_crossed() }
}

Parade is Playable {
  fn play_tick(edit self) { @advance() }
  fn give_order(edit self, at: Size, order: Order) { @command(at, order) }
  fn unit_count(self) -> Size { @procession.units.size }
  fn has_ended(self) -> Bool { @procession.has_crossed() }
}

Game is Playable {
  fn play_tick(edit self) { @advance() }

  // A unit that has crossed can't be picked, so its order goes to the one that is.
  fn give_order(edit self, at: Size, order: Order) {
    @pick(at)
    @command(order)
  }

  fn unit_count(self) -> Size { @parade.unit_count() }
  fn has_ended(self) -> Bool { @is_over() }
}

App is Playable {
  fn play_tick(edit self) { @advance() }

  fn give_order(edit self, at: Size, order: Order) {
    edit game = @game else panic("the title is showing")
    game.give_order(at, order)
  }

  fn unit_count(self) -> Size { @game?.unit_count() else panic("the title is showing") }
  fn has_ended(self) -> Bool { @game?.is_over() else panic("the title is showing") }
}
