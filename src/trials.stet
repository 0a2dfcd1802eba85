// Trying one of the keeper's plans, on a copy of the crossing.
import ./forecast { ticks_ahead }
import ./parade { Parade, boots_never_dry }
import ./plans { Plan }
import ./units { rank_count }

// In centimetres. A boot that comes nearer the water than this has had a close shave.
const safe_height = 2.0

fn start_of_trial(plan: Plan, take parade: Parade) -> Parade {
  plan.give_orders(edit parade)
  parade
}

// The dry boots that the plan would wet, if it were given now and kept for 9 seconds. Boots never
// dry, but without the `max` a proof would only know that of the plans that the code has played.
pub spec fn boots_wetted(plan: Plan, parade: Parade) -> Int {
  max(start_of_trial(plan, parade).after(180).wet_boots_by_rule() - parade.wet_boots_by_rule(), 0)
}

// What a plan would do to the boots that are still dry. Those that it wets are endangered too.
pub data Risk { wetted: Int, endangered: Int }

pub fn risk(plan: Plan, parade: Parade) -> Risk {
  claim result.wetted == boots_wetted(plan, parade)

  // A rank is low if it's wet already, or once it has come below the safe height.
  var future = start_of_trial(plan, parade), low_ranks = parade.wet_ranks
  for tick in 0..ticks_ahead {
    invariant identical(future, start_of_trial(plan, parade).after(tick))
    invariant future.wet_boots_by_rule() >= parade.wet_boots_by_rule()

    spec before = future
    future.advance()
    proof boots_never_dry(before, future)
    for at, unit in future.procession.units {
      for rank in 0..rank_count {
        if future.deck.height(unit.rank_column(rank)) < safe_height { low_ranks[at][rank] = true }
      }
    }
  }

  Risk {
    wetted: future.wet_boots() - parade.wet_boots(),
    endangered: parade.boots_in(low_ranks) - parade.wet_boots(),
  }
}

// A plan replaces every order, so its trial is the same whatever the orders were.
pub proof fn plan_replaces_orders(plan: Plan, before: Parade, after: Parade) {
  require after.is_same_apart_from_orders(before)
  claim boots_wetted(plan, after) == boots_wetted(plan, before)

  prove plan.is_delivered(before, start_of_trial(plan, before))
    and plan.is_delivered(after, start_of_trial(plan, after))
  prove start_of_trial(plan, after).procession.units
    == start_of_trial(plan, before).procession.units

  // Both trials start from the same parade, so they play out alike.
  prove identical(start_of_trial(plan, after), start_of_trial(plan, before))
}
