import ./crossings { Playable }
import ./units { Order }

// Plays the chosen parade to the end under one order, and returns the score.
fn App.score_under(edit self, order: Order) -> Int {
  @start()
  self = @crossed_under(order)
  @game?.parade.card().score() else panic("the game has gone")
}

test "a better score replaces the best, and a worse one doesn't" {
  var app = App.new()
  expect app.score_under(:march) == 38 and app.best_scores.get(:fete) == 38
  expect app.score_under(:hurry) == 70 and app.best_scores.get(:fete) == 70
  expect app.score_under(:march) == 38 and app.best_scores.get(:fete) == 70
}

test "each parade has its own best score, even below 0" {
  var app = App.new()
  app.choose_by(-1)
  score = app.score_under(:march)
  expect score < 0 and app.best_scores == Map.of_pairs([(Event.carnival, score)])
}

test "a crossing that isn't finished sets no score" {
  var app = App.new()
  app.start()
  app.play_for(60.95s)
  expect app.best_scores.is_empty()
}

test "the title screen's parade comes round again" {
  var app = App.new()
  app.play_for(100s)
  expect app.demo.clock < 1000
}
