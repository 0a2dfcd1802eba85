// How the tanks look, and how they hang from the deck.
import ./crossings { Playable }
import ./inks { Ink }
import ./parade { Parade }
import ./programme { Event }
import ./readback { bank_y, is_road, scene_height, scene_pixels, still_water_y }
import ./scene { bridge_x }
import ./scene_swell { expected_rise }

test "an empty tank is a round drum on a post, and is dark from the swell's surface down" {
  screen = scene_pixels(Parade.new([]), 80)
  letters: List<(Ink, Text)> = [
    (:planks, "="),
    (:black, "|"),
    (:tank, "O"),
    (:white, "O"),
    (:sunken, "o"),
    (:sky, " "),
  ]
  seen = List.filled_by(9, down => {
    screen[bridge_x(80)..][..60]
      .map(pixels => {
        letters.first_where(((ink, _)) => ink.color() == pixels[bank_y + down])?.1 else "~"
      })
      .join("")
  })

  expect seen == [
    "============================================================",
    " ||   ||   ||   ||   ||   ||   ||   ||   ||   ||   ||   ||  ",
    " ||   ||   ||   ||   ||   ||   ||   ||   ||   ||   ||   ||  ",
    " OO   OO   OO   OO   OO   OO   OO   OO   OO   OO   OO   OO  ",
    "OOOO OOOO OOOO OOOO OOOO OOOO OOOO OOOO OOOO OOOO OOOO OOOO ",
    "oooO OOOO OOoo~OOOO OOOO~ooOO OOOO Oooo OOOO OOOo~oOOO OOOO ",
    "oooo~oOOO~oooo~oooO Oooo~oooo~OOOo~oooo~ooOO oooo~oooo OOoo~",
    "~oo~~~oo~~~oo~~~oo~~~oo~~~oo~~~oo~~~oo~~~oo~~~oo~~~oo~~~oo~~",
    "~~~~~~~~~~~~~~~~~~~~~~~~~~~~~~~~~~~~~~~~~~~~~~~~~~~~~~~~~~~~",
  ]
}

test "each tank hangs from the roadway into the water, is dark there, and has water beneath it" {
  var parade = Parade.new(each(Event.all).lineup())
  while not parade.procession.has_crossed() {
    parade.play_for(350ms)
    screen = scene_pixels(parade, 80)
    for pontoon in 0..12 {
      pixels = screen[bridge_x(80) + 5 * pontoon + 2]
      road = pixels.find_where(is_road) else panic("the deck is hidden")
      bottom = pixels.find_last_where(color => color == Ink.sunken.color()) else panic("no tank")

      // A tank reaches 7 pixels below its plank, but has two in the water and two of water beneath.
      expect bottom == (road + 7).clamp(still_water_y + 1, scene_height - 3)
      for y in road + 1..scene_height {
        inks: List<Ink> = if y < still_water_y - expected_rise(parade, 5 * pontoon + 2) {
          [:black, :tank]
        } else if y <= bottom {
          [:sunken]
        } else {
          [:water]
        }

        expect inks.any(ink => ink.color() == pixels[y])
      }
    }
  }
}
