// The bridge keeper, who tries a few plans on copies of the crossing, and calls the driest.
import ./forecast { ticks_ahead }
import ./parade { Parade, WetRanks }
import ./units { Order, Unit, rank_count }
import ./weight { bridge_length }

// In centimetres. A boot that comes nearer the water than this has had a close shave.
const safe_height = 2.0

// `halt_from` has the place of the first unit that halts, where the leader's is 0.
pub type Plan = all_march | all_break_step | halt_from(Size)

pub fn Plan.order_for(self, at: Size) -> Order {
  match self {
    :all_march => :march
    :all_break_step => :break_step
    :halt_from(first) => if at >= first { :halt } else { :break_step }
  }
}

// Whether each unit that hasn't crossed has been told what the plan's words say, and nothing else
// has changed.
pub spec fn Plan.is_given(self, before: Parade, after: Parade) -> Bool {
  (units, now) = (before.procession.units, after.procession.units)
  after.is_same_apart_from_units(before) and now.size == units.size and every at, unit in units {
    now[at]
      == if unit.front - unit.kind.length >= bridge_length {
        unit
      } else {
        Unit {
          ..unit,
          order: match self {
            :all_march => :march
            :halt_from(first) if at >= first => :halt
            else => :break_step
          },
        }
      }
  }
}

// Gives each unit its part in the plan, as an ordinary order.
pub fn Plan.give(self, edit parade: Parade) {
  claim @is_given(old parade, parade)

  for at in 0..parade.procession.units.size { parade.command(at, @order_for(at)) }
}

fn Plan.given(self, take parade: Parade) -> Parade {
  @give(edit parade)
  parade
}

// Whether giving the plan would change any order. A unit that has crossed takes none.
pub fn Plan.would_change(self, units: [Unit]) -> Bool {
  claim result == any at, unit in units { not unit.has_crossed() and unit.order != @order_for(at) }

  for at, unit in units {
    if not unit.has_crossed() and unit.order != @order_for(at) { return true }
  }

  false
}

// Returns the plans that are worth trying, with the one that wins a tie first. A float is only
// halted to let those ahead of it get clear.
fn plans(units: [Unit]) -> List<Plan> {
  claim result.size >= 2 and result[0] is :all_march and result[1] is :all_break_step
  claim every at, unit in units {
    result.has(:halt_from(at))
      == (unit.kind is :float and at > 0 and not units[at - 1].has_crossed())
  }

  var plans: List<Plan> = [:all_march, :all_break_step]
  for at in reverse 1..units.size {
    if units[at].kind is :float and not units[at - 1].has_crossed() { plans.push(:halt_from(at)) }
  }

  plans
}

// The dry boots that the plan would wet, if it were given now and kept for 9 seconds.
spec fn Plan.boots_wetted(self, parade: Parade) -> Int {
  @given(parade).after(180).wet_boots() - parade.wet_boots()
}

// What a plan would do to the boots that are still dry. Those that it wets are endangered too.
data Risk { wetted: Int, endangered: Int }

fn risk(plan: Plan, parade: Parade) -> Risk {
  claim result.wetted == plan.boots_wetted(parade)

  var future = plan.given(parade), low_ranks = parade.wet_ranks
  for tick in 0..ticks_ahead {
    invariant identical(future, plan.given(parade).after(tick))

    future.advance()
    for at, unit in future.procession.units {
      for rank in 0..rank_count {
        if future.deck.height(unit.rank_column(rank)) < safe_height { low_ranks[at][rank] = true }
      }
    }
  }

  Risk {
    wetted: future.wet_boots() - parade.wet_boots(),
    endangered: boots_in(low_ranks, parade.procession.units) - parade.wet_boots(),
  }
}

fn boots_in(ranks: [WetRanks], units: [Unit]) -> Int {
  var total = 0
  for at, unit in units {
    total += unit.kind.boots_in_rank() * ranks[at].count(is_set => is_set)
  }

  total
}

pub data Call { plan: Plan, wets_boots: Bool }

// Whether, if the call is taken now, no plan would have been drier, and boots get wet just if it
// warns of that.
pub spec fn Call.is_good(self, parade: Parade) -> Bool {
  wetted = @plan.boots_wetted(parade)
  @wets_boots == (wetted > 0)
    and every plan in plans(parade.procession.units) { wetted <= plan.boots_wetted(parade) }
}

pub fn call(parade: Parade) -> Call {
  claim plans(parade.procession.units).has(result.plan) and result.is_good(parade)

  choices = plans(parade.procession.units)
  risks = choices.map(plan => risk(plan, parade))

  // On a tie, this finds the earliest.
  best = risks.find_min_by(found => (found.wetted, found.endangered)) else panic("there's no plan")
  Call { plan: choices[best], wets_boots: risks[best].wetted > 0 }
}

// Units are numbered from 1, as they are on the screen.
Call is Shown {
  fn text(self) -> Text {
    orders = match @plan {
      :all_march => "All march."
      :all_break_step => "All break step."
      :halt_from(first) => "Halt {first + 1} and all behind. The rest break step."
    }

    if @wets_boots { "{orders} Some will get wet." } else { orders }
  }
}
