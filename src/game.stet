// A parade as it's being played: which unit the player has picked, whether time is running, and
// what the keeper has called.
import ./deck { ticks_per_second }
import ./keeper { Call }
import ./parade { Parade }
import ./procession { is_delivered }
import ./programme { Event }
import ./units { Order }
import ./weight { bridge_length }

pub type Game {
  pub readonly event: Event,
  pub readonly parade: Parade,
  pub readonly picked: Size = 0,
  pub readonly is_paused: Bool = false,
  pub readonly call: Call,
  pub readonly calls_taken: Size = 0,
}
  claim @picked < @parade.procession.units.size

  // The picked unit can still take orders, unless it's the last and the crossing is over.
  claim if @parade.procession.units[@picked].has_crossed() {
    @picked == @parade.procession.units.size - 1
  }

  // The call is good for as long as it shows, whatever the time and whatever orders are given.
  claim @call.is_good(@parade)

pub fn Game.new(event: Event) -> Game {
  claim result.call == keeper.call(result.parade) and result.calls_taken == 0

  parade = Parade.new(event.lineup())
  Game { event, call: keeper.call(parade), parade }
}

pub fn Game.is_over(self) -> Bool {
  // The crossing ends when the whole length of every unit is on the far bank, and no sooner.
  claim result
    == every unit in @parade.procession.units { unit.front - unit.kind.length >= bridge_length }

  @parade.procession.has_crossed()
}

pub fn Game.pick(edit self, at: Int) {
  // Only the pick changes, and not even that if there's no such unit or it has already crossed.
  claim identical(self, Game { ..old self, picked: @picked })
  claim if 0 <= at < @parade.procession.units.size
      and not @parade.procession.units[at].has_crossed() {
    @picked == at
  } else {
    @picked == old @picked
  }

  if @parade.procession.units.get(at) is some(unit) and not unit.has_crossed() { @picked = at }
}

pub fn Game.command(edit self, order: Order) {
  claim is_delivered(order, @picked, old @parade.procession.units, @parade.procession.units)
  claim identical(self, Game { ..old self, parade: @parade }) and @parade.clock == old @parade.clock

  @parade.command(@picked, order)
  proof keeper.orders_leave_call_good(@call, old @parade, @parade)
}

// Whether taking the keeper's call would change any order.
pub fn Game.is_call_waiting(self) -> Bool { @call.plan.would_change(@parade.procession.units) }

pub fn Game.take_call(edit self) {
  claim @call.plan.is_delivered(old @parade, @parade)
  claim identical(self, Game { ..old self, parade: @parade, calls_taken: @calls_taken })

  // A press counts just if it changes an order.
  claim @calls_taken
    == old @calls_taken
      + if @parade.procession.units == old @parade.procession.units { 0 } else { 1 }

  if not @is_call_waiting() { return }
  @call.plan.give_orders(edit @parade)
  proof keeper.orders_leave_call_good(@call, old @parade, @parade)
  @calls_taken += 1
}

pub fn Game.toggle_pause(edit self) {
  claim identical(self, Game { ..old self, is_paused: not old @is_paused })

  @is_paused = not @is_paused
}

pub fn Game.advance(edit self) {
  // Nothing changes during a pause or behind the card. At any other time the parade plays one tick,
  // in which the keeper has no hand. The call is then made afresh on a whole second, and judged
  // again at each tick between.
  claim if old @is_paused or (old self).is_over() {
    identical(self, old self)
  } else {
    identical(@parade, (old @parade).advanced())
      and @call
        == if @parade.clock % 20 == 0 {
          keeper.call(@parade)
        } else {
          (old @call).judged_again(@parade)
        }
  }

  // The pick never leaves a unit that can still take orders, so an order can't go astray.
  claim if not @parade.procession.units[old @picked].has_crossed() { @picked == old @picked }

  // Only the player takes a call.
  claim @calls_taken == old @calls_taken

  if @is_paused or @is_over() { return }
  @parade.advance()
  is_whole_second = @parade.clock % ticks_per_second == 0
  @call = if is_whole_second { keeper.call(@parade) } else { @call.judged_again(@parade) }
  units = @parade.procession.units
  if units[@picked].has_crossed() and @picked + 1 < units.size { @picked += 1 }
}
