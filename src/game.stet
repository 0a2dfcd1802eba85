// A parade as it's being played: which unit the player has picked, and whether time is running.
import ./parade { Parade }
import ./programme { Event }
import ./units { Order }
import ./weight { bridge_length }

pub type Game {
  pub readonly event: Event,
  pub readonly parade: Parade,
  pub readonly picked: Size = 0,
  pub readonly is_paused: Bool = false,
}

pub fn Game.new(event: Event) -> Game { Game { event, parade: Parade.new(event.lineup()) } }

pub fn Game.is_over(self) -> Bool {
  // The crossing ends when the whole length of every unit is on the far bank, and no sooner.
  claim result
    == every unit in @parade.procession.units { unit.front - unit.kind.length >= bridge_length }

  @parade.procession.has_crossed()
}

// Does nothing if there's no such unit, or it has already crossed.
pub fn Game.pick(edit self, at: Int) {
  if @parade.procession.units.get(at) is some(unit) and not unit.has_crossed() { @picked = at }
}

pub fn Game.command(edit self, order: Order) { @parade.command(@picked, order) }

pub fn Game.toggle_pause(edit self) { @is_paused = not @is_paused }

pub fn Game.advance(edit self) {
  // Nothing changes during a pause or behind the card. At any other time, one tick is played.
  claim if old @is_paused or (old self).is_over() {
    identical(self, old self)
  } else {
    @parade.clock == old @parade.clock + 1
  }

  if @is_paused or @is_over() { return }
  @parade.advance()
  if @parade.procession.units[@picked].has_crossed() { @pick(@picked + 1) }
}
