// The state of the whole program. This module knows nothing about the screen.
import ./game { Game }
import ./parade { Parade }
import ./programme { Event }

pub type App {
  // This is none on the title screen.
  pub game: Game? = none,
  pub readonly chosen: Event = :fete,
  pub readonly best_scores: Map<Event, Int> = Map(),
  // The parade that crosses the title screen, with nobody to give it orders.
  pub readonly demo: Parade = new_demo(),
}

fn new_demo() -> Parade { Parade.new(Event.carnival.lineup()) }

pub fn App.new() -> App { App {} }

// Moves up or down the list of parades, and around at each end.
pub fn App.choose_by(edit self, step: Int) {
  @chosen = Event.all[(Int(@chosen) + step).floor_mod(Event.all.size)]
}

pub fn App.start(edit self) { @game = Game.new(@chosen) }

pub fn App.advance(edit self) {
  edit game = @game else {
    @demo.advance()
    if @demo.procession.has_crossed() { @demo = new_demo() }
    return
  }

  game.advance()
  if game.is_over() {
    score = game.parade.card().score()
    edit best = @best_scores.get_or_insert(game.event, score)
    best = max(best, score)
  }
}
