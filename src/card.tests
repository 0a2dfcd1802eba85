import ./crossings { Playable }
import ./programme { Event }
import ./units { Order }

// Reads the number at the end of the line that has this label.
fn figure(frame: Frame, label: Str) -> Int {
  text = frame.text()
  line = text.lines().first_where(line => line.contains("{label} ..")) else panic("no {label}")
  line.words().filter_map(word => word.to_int()).last() else panic("{label} has no figure")
}

test "the card shows each mark on its own line, and takes the wet boots from their sum" {
  (order, steady) = each((Order.march, 50), (Order.hurry, 20), (Order.break_step, 15))
  game = Game.new(each(Event.all)).crossed_under(order)
  var frame = Frame.new((80, 24)), wet_boots = 0
  draw(edit frame, game)
  for at, unit in game.parade.procession.units {
    for is_wet in game.parade.wet_ranks[at] {
      if is_wet { wet_boots += 2 * Int(unit.kind.abreast) }
    }
  }

  expect figure(frame, "Tight ranks, of 50") == 50
  expect figure(frame, "Steady marching, of 50") == steady
  expect figure(frame, "Less wet boots") == wet_boots
  expect figure(frame, "Score") == 50 + steady - wet_boots
}

test "the score can be below 0" {
  var frame = Frame.new((80, 24))
  draw(edit frame, Game.new(:carnival).crossed_under(:march))
  expect figure(frame, "Score") < 0
}

test "the verdict names the prize that was won" {
  verdicts = [25, 26, 41, 61].map(wet_boots => {
    verdict(Card { tight_ranks: 50, steady_marching: 50, wet_boots })
  })

  expect verdicts == [
    "Gold rosette!",
    "Silver rosette. Gold takes 75.",
    "Bronze rosette. Gold takes 75.",
    "No rosette. Bronze takes 40.",
  ]
}

test "only a dry parade is called dry" {
  expect remark(Card { tight_ranks: 50, steady_marching: 50, wet_boots: 8 }).contains("if damp")
}
