// The judges' marks, and the final card.
//
// Marks are earned for each centimetre of the bridge that a unit's front covers, so nothing can be
// gained by lingering.
import ./procession { Procession }
import ./units { Order, Unit }
import ./weight { bridge_length, metre }

pub const full_marks = 50
pub type Marks = Int where 0 <= it <= full_marks
type Percent = Int where 0 <= it <= 100

// A gap earns full credit up to the first of these, and none from the second.
pub const tight_gap = 3 * metre
pub const lost_gap = 13 * metre

fn tightness(gap: Int) -> Percent {
  if gap <= tight_gap { return 100 }
  if gap >= lost_gap { return 0 }
  100 * (lost_gap - gap) / (lost_gap - tight_gap)
}

table steadiness(order: Order) -> Percent {
  :march              => 100
  :hurry              => 40
  :break_step         => 30
  :mark_time or :halt => 0
}

// The credit lost for each tick at a standstill on the bridge, where a tick's march earns 1000. A
// unit that's held up by the one ahead marks time.
fn standing_fault(order: Order) -> Size {
  if order is :halt { 500 } else { 150 }
}

// Each is a sum of percentages, one for each centimetre.
pub type Judges { tight_credit: Size = 0, steady_credit: Size = 0, faults: Size = 0 }

pub fn Judges.new() -> Judges { Judges {} }

pub spec fn Judges.is_blank(self) -> Bool {
  @tight_credit == 0 and @steady_credit == 0 and @faults == 0
}

// How many centimetres of the bridge the unit's front has covered so far.
spec fn progress(unit: Unit) -> Int { max(0, min(unit.front, bridge_length)) }

// These three give the rules in NOTES.md and README.md for one unit, in the tick from `before` to
// `after`.
spec fn steady_earned(before: [Unit], after: [Unit], at: Int) -> Int {
  percent = match before[at].order {
    :march => 100
    :hurry => 40
    :break_step => 30
    :mark_time | :halt => 0
  }

  max(0, progress(after[at]) - progress(before[at])) * percent
}

spec fn tight_earned(before: [Unit], after: [Unit], at: Int) -> Int {
  if at == 0 { return 0 }
  gap = after[at - 1].front - after[at - 1].kind.length - after[at].front
  max(0, progress(after[at]) - progress(before[at]))
    * (max(0, min(13 * metre - gap, 10 * metre)) / 10)
}

spec fn fault_charged(before: [Unit], after: [Unit], at: Int) -> Int {
  unit = before[at]
  is_on_bridge = unit.front > 0 and unit.front - unit.kind.length < bridge_length
  if after[at].front != unit.front or not is_on_bridge { return 0 }
  Order.march.pace * (if unit.order is :halt { 50 } else { 15 })
}

// Whether the judges have added what each unit earned or lost in this tick, and nothing else.
pub spec fn Judges.has_marked(self, earlier: Judges, before: [Unit], after: [Unit]) -> Bool {
  places = range_list(0, before.size)
  after.size == before.size
    and @steady_credit == earlier.steady_credit + places.sum(at => steady_earned(before, after, at))
    and @tight_credit == earlier.tight_credit + places.sum(at => tight_earned(before, after, at))
    and @faults == earlier.faults + places.sum(at => fault_charged(before, after, at))
}

// A unit that stands earns nothing, whatever the others do, and on the bridge it always loses.
// No proof uses this. It's a check on the three rules above.
pub proof fn standing_never_pays(before: [Unit], after: [Unit], at: Size) {
  require at < before.size, after.size == before.size, after[at].front == before[at].front
  claim steady_earned(before, after, at) == 0 and tight_earned(before, after, at) == 0
  claim if 0 < before[at].front < bridge_length + before[at].kind.length {
    fault_charged(before, after, at) > 0
  }
}

// Watches one tick, given the procession before and after it.
pub fn Judges.watch(edit self, before: Procession, after: Procession) {
  require before.units.size == after.units.size

  // Each unit earns and loses just what the rules give it.
  claim @has_marked(old self, before.units, after.units)

  // These two follow from that rule. They stay as steps toward the claim on `Parade.advance` that
  // standing still can't raise a mark, which isn't proved without them.
  claim @faults >= old @faults
  claim if every at, unit in before.units { after.units[at].front <= unit.front } {
    @tight_credit == old @tight_credit and @steady_credit == old @steady_credit
  }

  for at, unit in before.units {
    invariant @steady_credit
      == old @steady_credit
        + range_list(0, at).sum(done => steady_earned(before.units, after.units, done))
    invariant @tight_credit
      == old @tight_credit
        + range_list(0, at).sum(done => tight_earned(before.units, after.units, done))
    invariant @faults
      == old @faults + range_list(0, at).sum(done => fault_charged(before.units, after.units, done))

    front = after.units[at].front
    covered = min(front, bridge_length) - max(unit.front, 0)
    if covered > 0 {
      @steady_credit += covered * steadiness(unit.order)
      if after.gap_ahead(at) is some(gap) { @tight_credit += covered * tightness(gap) }
    } else if front == unit.front and front > 0 and not unit.has_crossed() {
      @faults += standing_fault(unit.order)
    }
  }
}

// Whether there's no more credit than the ground that these units have covered could have earned.
pub spec fn Judges.is_deserved(self, units: [Unit]) -> Bool {
  places = range_list(0, units.size)
  @steady_credit <= places.sum(at => 100 * progress(units[at]))
    and @tight_credit <= places.sum(at => if at == 0 { 0 } else { 100 * progress(units[at]) })
}

// This and `deserved_is_possible` are steps toward the proof that no mark comes to more than 50.
pub proof fn stays_deserved(earlier: Judges, later: Judges, before: [Unit], after: [Unit]) {
  require earlier.is_deserved(before), later.has_marked(earlier, before, after)
  require every at, unit in before { after[at].front >= unit.front }
  claim later.is_deserved(after)
}

// The credit for one unit's faultless crossing.
const perfect_crossing = 100 * bridge_length

// Whether the credit is no more than a faultless crossing by this many units would earn.
spec fn Judges.is_possible(self, unit_count: Int) -> Bool {
  @steady_credit <= perfect_crossing * unit_count
    and @tight_credit <= perfect_crossing * max(unit_count - 1, 0)
}

pub proof fn deserved_is_possible(judges: Judges, units: [Unit]) {
  require judges.is_deserved(units)
  claim judges.is_possible(units.size)
}

// Whether these marks are that credit's part of 50, rounded down and no lower than 0.
spec fn is_marked(marks: Int, credit: Int, crossings: Int) -> Bool {
  marks
    == if credit <= 0 or crossings <= 0 { 0 } else { 50 * credit / (perfect_crossing * crossings) }
}

// Returns the marks for this much credit, where `crossings` perfect crossings earn them all.
fn marks(credit: Int, crossings: Int) -> Marks {
  proved require credit <= perfect_crossing * max(crossings, 0)
  claim is_marked(result, credit, crossings)

  if credit <= 0 { return 0 }
  full_marks * credit / perfect_crossing / crossings
}

pub table Prize | title: Str       | lowest_score: Int {
  gold          | "Gold rosette"   | 75
  silver        | "Silver rosette" | 60
  bronze        | "Bronze rosette" | 40
}

pub data Card { tight_ranks: Marks, steady_marching: Marks, wet_boots: Size }

// Whether the card has the marks that these judges have given to this many units.
pub spec fn Judges.has_signed(self, card: Card, unit_count: Int) -> Bool {
  is_marked(card.tight_ranks, @tight_credit, unit_count - 1)
    and is_marked(card.steady_marching, @steady_credit - @faults, unit_count)
}

// The leader has nobody to keep up with, so it's only judged on its marching.
pub fn Judges.card(self, unit_count: Size, wet_boots: Size) -> Card {
  proved require @is_possible(unit_count)
  claim @has_signed(result, unit_count) and result.wet_boots == wet_boots

  Card {
    tight_ranks: marks(@tight_credit, unit_count - 1),
    steady_marching: marks(@steady_credit - @faults, unit_count),
    wet_boots,
  }
}

pub fn Card.score(self) -> Int {
  claim result + @wet_boots == @tight_ranks + @steady_marching

  @tight_ranks + @steady_marching - @wet_boots
}

pub fn Card.prize(self) -> Prize? {
  claim match result {
    some(:gold) => @score() >= 75
    some(:silver) => 60 <= @score() < 75
    some(:bronze) => 40 <= @score() < 60
    none => @score() < 40
  }

  Prize.all.first_where(prize => @score() >= prize.lowest_score)
}
