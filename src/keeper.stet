// The bridge keeper, who tries a few plans on copies of the crossing, and calls the driest.
import ./forecast { ticks_ahead }
import ./parade { Parade, boots_never_dry }
import ./units { Order, RankSet, Unit, rank_count }
import ./weight { bridge_length }

// In centimetres. A boot that comes nearer the water than this has had a close shave.
const safe_height = 2.0

// `halt_from` has the place of the first unit that halts, where the leader's is 0.
pub type Plan = all_march | all_break_step | halt_from(Size)

pub fn Plan.order_for(self, at: Size) -> Order {
  match self {
    :all_march => :march
    :all_break_step => :break_step
    :halt_from(first) => if at >= first { :halt } else { :break_step }
  }
}

// Whether each unit that hasn't crossed has been told what the plan's words say, and nothing else
// has changed.
pub spec fn Plan.is_given(self, before: Parade, after: Parade) -> Bool {
  (units, now) = (before.procession.units, after.procession.units)
  after.is_same_apart_from_units(before) and now.size == units.size and every at, unit in units {
    now[at]
      == if unit.front - unit.kind.length >= bridge_length {
        unit
      } else {
        Unit {
          ..unit,
          order: match self {
            :all_march => :march
            :halt_from(first) if at >= first => :halt
            else => :break_step
          },
        }
      }
  }
}

// Gives each unit its part in the plan, as an ordinary order.
pub fn Plan.give(self, edit parade: Parade) {
  claim @is_given(old parade, parade)

  for at in 0..parade.procession.units.size { parade.command(at, @order_for(at)) }
}

fn Plan.given(self, take parade: Parade) -> Parade {
  @give(edit parade)
  parade
}

// Whether giving the plan would change any order. A unit that has crossed takes none.
pub fn Plan.would_change(self, units: [Unit]) -> Bool {
  claim result == any at, unit in units { not unit.has_crossed() and unit.order != @order_for(at) }

  for at, unit in units {
    if not unit.has_crossed() and unit.order != @order_for(at) { return true }
  }

  false
}

// Whether this is one of the keeper's plans. A float is only halted to let those ahead of it get
// clear.
spec fn Plan.is_tried(self, units: [Unit]) -> Bool {
  :halt_from(at) = self else return true
  0 < at < units.size and units[at].kind is :float and not units[at - 1].has_crossed()
}

// Returns the plans that are worth trying, with the one that wins a tie first.
fn plans(units: [Unit]) -> List<Plan> {
  claim every plan: Plan { result.has(plan) == plan.is_tried(units) }
  claim result.size >= 2 and result[0] is :all_march and result[1] is :all_break_step

  var plans: List<Plan> = [:all_march, :all_break_step]
  for at in reverse 1..units.size {
    invariant every plan: Plan {
      plans.has(plan) == (plan.is_tried(units) and not (plan is :halt_from(first) and first < at))
    }

    if units[at].kind is :float and not units[at - 1].has_crossed() { plans.push(:halt_from(at)) }
  }

  plans
}

// The dry boots that the plan would wet, if it were given now and kept for 9 seconds. Boots never
// dry, but without the `max` a proof would only know that of the plans that the code has played.
spec fn Plan.boots_wetted(self, parade: Parade) -> Int {
  max(@given(parade).after(180).wet_boots_by_rule() - parade.wet_boots_by_rule(), 0)
}

// Whether one of the keeper's plans would wet fewer boots.
spec fn Plan.is_beaten(self, parade: Parade) -> Bool {
  any other: Plan {
    other.is_tried(parade.procession.units) and other.boots_wetted(parade) < @boots_wetted(parade)
  }
}

// What a plan would do to the boots that are still dry. Those that it wets are endangered too.
data Risk { wetted: Int, endangered: Int }

fn risk(plan: Plan, parade: Parade) -> Risk {
  claim result.wetted == plan.boots_wetted(parade)

  var future = plan.given(parade), low_ranks = parade.wet_ranks
  for tick in 0..ticks_ahead {
    invariant identical(future, plan.given(parade).after(tick))
    invariant future.wet_boots_by_rule() >= parade.wet_boots_by_rule()

    spec before = future
    future.advance()
    proof boots_never_dry(before, future)
    for at, unit in future.procession.units {
      for rank in 0..rank_count {
        if future.deck.height(unit.rank_column(rank)) < safe_height { low_ranks[at][rank] = true }
      }
    }
  }

  Risk {
    wetted: future.wet_boots() - parade.wet_boots(),
    endangered: parade.boots_in(low_ranks) - parade.wet_boots(),
  }
}

pub data Call { plan: Plan, wets_boots: Bool }

// Whether, if the call is taken now, no plan would have been drier, and boots get wet just if it
// warns of that.
pub spec fn Call.is_good(self, parade: Parade) -> Bool {
  @wets_boots == (@plan.boots_wetted(parade) > 0) and not @plan.is_beaten(parade)
}

// A plan replaces every order, so the player's orders can't spoil a call until time passes.
pub proof fn orders_leave_call_good(shown: Call, before: Parade, after: Parade) {
  require shown.is_good(before), after.is_same_apart_from_orders(before)
  claim shown.is_good(after)

  prove every plan: Plan { plan.boots_wetted(after) == plan.boots_wetted(before) } by {
    plan_replaces_orders(plan, before, after)
  }
}

proof fn plan_replaces_orders(plan: Plan, before: Parade, after: Parade) {
  require after.is_same_apart_from_orders(before)
  claim plan.boots_wetted(after) == plan.boots_wetted(before)

  prove plan.is_given(before, plan.given(before)) and plan.is_given(after, plan.given(after))
  prove plan.given(after).procession.units == plan.given(before).procession.units
  prove identical(plan.given(after), plan.given(before))
  prove after.wet_boots_by_rule() == before.wet_boots_by_rule()
}

pub fn call(parade: Parade) -> Call {
  claim plans(parade.procession.units).has(result.plan) and result.is_good(parade)

  choices = plans(parade.procession.units)
  risks = choices.map(plan => risk(plan, parade))

  // On a tie, this finds the earliest.
  best = risks.find_min_by(found => (found.wetted, found.endangered)) else panic("there's no plan")
  Call { plan: choices[best], wets_boots: risks[best].wetted > 0 }
}

// Returns the call that should show now, in place of one that was made earlier.
pub fn Call.judged_again(self, parade: Parade) -> Call {
  claim result.is_good(parade)

  // The orders change only for a drier plan, and not for one that would now win a tie.
  claim if @plan.is_beaten(parade) { result == call(parade) } else { result.plan == @plan }

  // Most calls wet nobody, and then the other plans needn't be played.
  wetted = risk(@plan, parade).wetted
  if wetted > 0 and plans(parade.procession.units).any(plan => risk(plan, parade).wetted < wetted) {
    return call(parade)
  }

  Call { plan: @plan, wets_boots: wetted > 0 }
}

// Units are numbered from 1, as they are on the screen.
Call is Shown {
  fn text(self) -> Text {
    orders = match @plan {
      :all_march => "All march."
      :all_break_step => "All break step."
      :halt_from(first) => "Halt {first + 1} and all behind. The rest break step."
    }

    if @wets_boots { "{orders} Some will get wet." } else { orders }
  }
}
