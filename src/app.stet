// The state of the whole program. This module knows nothing about the screen.
import ./game { Game }

pub data App { game: Game }

pub fn App.new() -> App { App { game: Game.new(:fete) } }
