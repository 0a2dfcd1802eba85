// The judges' marks, and the final card.
//
// Marks are earned for each centimetre of the bridge that a unit's front covers, so nothing can be
// gained by lingering.
import ./procession { Procession }
import ./units { Order }
import ./weight { bridge_length, metre }

pub const full_marks = 50
pub type Marks = Int where 0 <= it <= full_marks
type Percent = Int where 0 <= it <= 100

// A gap earns full credit up to the first of these, and none from the second.
pub const tight_gap = 3 * metre
pub const lost_gap = 13 * metre

fn tightness(gap: Int) -> Percent {
  if gap <= tight_gap { return 100 }
  if gap >= lost_gap { return 0 }
  100 * (lost_gap - gap) / (lost_gap - tight_gap)
}

table steadiness(order: Order) -> Percent {
  :march              => 100
  :hurry              => 40
  :break_step         => 30
  :mark_time or :halt => 0
}

// The credit lost for each tick at a standstill on the bridge, where a tick's march earns 1000. A
// unit that's held up by the one ahead marks time.
fn standing_fault(order: Order) -> Size {
  if order is :halt { 500 } else { 150 }
}

// Each is a sum of percentages, one for each centimetre.
pub type Judges { tight_credit: Size = 0, steady_credit: Size = 0, faults: Size = 0 }

pub fn Judges.new() -> Judges { Judges {} }

// Watches one tick, given the procession before and after it.
pub fn Judges.watch(edit self, before: Procession, after: Procession) {
  require before.units.size == after.units.size

  // If nobody gets any further over the bridge, no credit is earned and no fault is forgiven.
  claim if every at, unit in before.units { after.units[at].front <= unit.front } {
    @tight_credit == old @tight_credit and @steady_credit == old @steady_credit
  }

  claim @faults >= old @faults

  for at, unit in before.units {
    front = after.units[at].front
    covered = min(front, bridge_length) - max(unit.front, 0)
    if covered > 0 {
      @steady_credit += covered * steadiness(unit.order)
      if after.gap_ahead(at) is some(gap) { @tight_credit += covered * tightness(gap) }
    } else if front == unit.front and front > 0 and not unit.has_crossed() {
      @faults += standing_fault(unit.order)
    }
  }
}

// Returns the marks for this much credit, where `crossings` perfect crossings earn them all.
fn marks(credit: Int, crossings: Int) -> Marks {
  if credit <= 0 { return 0 }
  full_marks * credit / (100 * bridge_length * crossings)
}

pub table Prize | title: Str       | lowest_score: Int {
  gold          | "Gold rosette"   | 75
  silver        | "Silver rosette" | 60
  bronze        | "Bronze rosette" | 40
}

pub data Card { tight_ranks: Marks, steady_marching: Marks, wet_boots: Size }

// The leader has nobody to keep up with, so it's only judged on its marching.
pub fn Judges.card(self, unit_count: Size, wet_boots: Size) -> Card {
  Card {
    tight_ranks: marks(@tight_credit, unit_count - 1),
    steady_marching: marks(@steady_credit - @faults, unit_count),
    wet_boots,
  }
}

pub fn Card.score(self) -> Int { @tight_ranks + @steady_marching - @wet_boots }

pub fn Card.prize(self) -> Prize? {
  Prize.all.first_where(prize => @score() >= prize.lowest_score)
}
