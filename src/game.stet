// A parade as it's being played: which unit the player has picked, and whether time is running.
import ./parade { Parade }
import ./programme { Event }
import ./units { Order }

pub type Game {
  pub readonly event: Event,
  pub readonly parade: Parade,
  pub readonly picked: Size = 0,
  pub readonly is_paused: Bool = false,
}

pub fn Game.new(event: Event) -> Game { Game { event, parade: Parade.new(event.lineup()) } }

pub fn Game.is_over(self) -> Bool { @parade.procession.has_crossed() }

// Does nothing if there's no such unit, or it has already crossed.
pub fn Game.pick(edit self, at: Int) {
  if @parade.procession.units.get(at) is some(unit) and not unit.has_crossed() { @picked = at }
}

pub fn Game.command(edit self, order: Order) { @parade.command(@picked, order) }

pub fn Game.toggle_pause(edit self) { @is_paused = not @is_paused }

pub fn Game.advance(edit self) {
  if @is_paused or @is_over() { return }
  @parade.advance()
  if @parade.procession.units[@picked].has_crossed() { @pick(@picked + 1) }
}
