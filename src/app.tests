import ./units { Order }

// Plays the chosen parade to the end under one order, and returns the score.
fn App.play(edit self, order: Order) -> Int {
  @start()
  if edit @game is some(game) {
    for at in 0..@chosen.lineup().size {
      game.pick(at)
      game.command(order)
    }
  }

  while @game?.is_over() == false { @advance() }
  @game?.parade.card().score() else panic("the game has gone")
}

test "a better score replaces the best, and a worse one doesn't" {
  var app = App.new()
  expect app.play(:march) == 38 and app.best_scores.get(:fete) == 38
  expect app.play(:hurry) == 70 and app.best_scores.get(:fete) == 70
  expect app.play(:march) == 38 and app.best_scores.get(:fete) == 70
}

test "each parade has its own best score, even below 0" {
  var app = App.new()
  app.choose_by(-1)
  score = app.play(:march)
  expect score < 0 and app.best_scores == Map.of_pairs([(Event.carnival, score)])
}

test "a crossing that isn't finished sets no score" {
  var app = App.new()
  app.start()
  for _ in 0..1219 { app.advance() }
  expect app.best_scores.is_empty()
}
