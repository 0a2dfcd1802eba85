// The judges' final card, which is laid over the scene.
import extra/tui { Frame, Style }
import ./game { Game }
import ./inks { Ink }
import ./judges { Card, Prize, full_marks }

const width = 48
const top = 2

const paper = Style { color: Ink.black.color(), background: :numbered(230) }
const heavy = Style { ..paper, bold: true }

pub fn draw(edit frame: Frame, game: Game) {
  card = game.parade.card()
  var lines: List<(Text, Style)> = [
    (centred("THE JUDGES' CARD"), heavy),
    (centred(game.event.title), paper),
    ("", paper),
    (entry("Tight ranks, of {full_marks}", card.tight_ranks), paper),
    (entry("Steady marching, of {full_marks}", card.steady_marching), paper),
    (entry("Less wet boots", card.wet_boots), paper),
    (entry("Score", card.score()), heavy),
    ("", paper),
    (centred(verdict(card)), Style { ..heavy, color: Ink.red.color() }),
    (centred(remark(card)), paper),
  ]

  if game.calls_taken > 0 {
    lines.push((centred("Keeper's calls taken: {game.calls_taken}"), paper))
  }

  left = (frame.columns - width - 2) / 2
  frame.put(left, top, "╔{"═".repeat(width)}╗", paper)
  for at, (text, style) in lines {
    frame.put(left, top + 1 + at, "║{" ".repeat(width)}║", paper)
    frame.put(left + 1, top + 1 + at, text, style)
  }

  frame.put(left, top + 1 + lines.size, "╚{"═".repeat(width)}╝", paper)
}

fn centred(text: Str) -> Text { " ".repeat((width - text.char_count()) / 2) + text }

fn entry(label: Str, number: Int) -> Text {
  "      " + "{label} ".pad_end(width - 17, '.') + "{number}".pad_start(5)
}

fn verdict(card: Card) -> Text {
  prize = card.prize() else return "No rosette. Bronze takes {Prize.bronze.lowest_score}."
  if prize is :gold {
    "{prize.title}!"
  } else {
    "{prize.title}. Gold takes {Prize.gold.lowest_score}."
  }
}

// Points to whatever cost the most.
fn remark(card: Card) -> Str {
  if card.prize() == :gold {
    return if card.wet_boots == 0 {
      "“Splendid, and not a damp sock.”"
    } else {
      "“Splendid, if damp.”"
    }
  }

  if card.wet_boots >= full_marks - min(card.tight_ranks, card.steady_marching) {
    "“We could hear the squelching from here.”"
  } else if card.tight_ranks < card.steady_marching {
    "“Was that one parade, or several?”"
  } else {
    "“We had hoped to see more marching.”"
  }
}

test "the remark is about whatever cost the most" {
  expect remark(Card { tight_ranks: 50, steady_marching: 40, wet_boots: 30 }).contains("squelching")
  expect remark(Card { tight_ranks: 10, steady_marching: 40, wet_boots: 10 }).contains("several")
  expect remark(Card { tight_ranks: 50, steady_marching: 15, wet_boots: 0 }).contains("marching")
  expect remark(Card { tight_ranks: 45, steady_marching: 35, wet_boots: 0 }).contains("not a damp")
}
