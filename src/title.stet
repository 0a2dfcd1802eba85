// The title screen: how to play, and the choice of parades.
import extra/tui { Frame, Style }
import ./app { App }
import ./coloring { Coloring }
import ./inks { Ink }
import ./programme { Event }
import ./scene

const name = "P A R A D E   O N   T H E   P O N T O O N S"

const briefing = [
  "Weight sinks the pontoons, so keep the heavy floats apart. Marching in step",
  "builds a wave, so break step when it grows. But the judges want tight ranks",
  "and steady marching, and they take off a mark for every wet boot.",
  "The bridge keeper looks 9 seconds ahead, says who will get wet, and calls",
  "the driest plan every second. Press k to take the call, or try to beat it.",
]

const briefing_row = scene.rows
const menu_row = briefing_row + briefing.size + 1

pub fn draw(edit frame: Frame, app: App, coloring: Coloring) {
  scene.draw(app.demo, frame.columns, coloring).put(edit frame, 0)
  in_sky = Style { color: Ink.navy.color(), background: Ink.sky.color(), bold: true }
  frame.put((frame.columns - name.size) / 2, 0, name, in_sky)

  left = (frame.columns - briefing[0].size) / 2
  for at, line in briefing { frame.put(left, briefing_row + at, line, Style {}) }
  for at, event in Event.all {
    is_chosen = event == app.chosen
    style = Style { bold: true, reverse: is_chosen }
    frame.put(left, menu_row + at, " {event.title} ".pad_end(16), style)
    frame.append("  " + event.blurb.pad_end(44), Style { dim: not is_chosen })
    if app.best_scores.get(event) is some(best) {
      frame.append("Best: {best}", Style { color: :yellow })
    }
  }
}
