// The bridge keeper's call: its words, what makes it good, and how it's made and kept up to date.
// The keeper has each of `plans` tried by `trials`, and calls the driest.
import ./parade { Parade }
import ./plans { Plan }
import ./trials { boots_wetted, risk }

pub data Call { plan: Plan, wets_boots: Bool }

// Units are numbered from 1, as they are on the screen.
Call is Shown {
  fn text(self) -> Text {
    orders = match @plan {
      :all_march => "All march."
      :all_break_step => "All break step."
      :halt_from(first) => "Halt {first + 1} and all behind. The rest break step."
    }

    if @wets_boots { "{orders} Some will get wet." } else { orders }
  }
}

// Whether one of the keeper's plans would wet fewer boots.
spec fn is_beaten(plan: Plan, parade: Parade) -> Bool {
  any other: Plan {
    other.is_tried(parade.procession.units)
      and boots_wetted(other, parade) < boots_wetted(plan, parade)
  }
}

// Whether, if the call is taken now, no plan would have been drier, and boots get wet just if it
// warns of that.
pub spec fn Call.is_good(self, parade: Parade) -> Bool {
  @wets_boots == (boots_wetted(@plan, parade) > 0) and not is_beaten(@plan, parade)
}

// Makes the call afresh.
pub fn call(parade: Parade) -> Call {
  claim plans.worth_trying(parade.procession.units).has(result.plan) and result.is_good(parade)

  choices = plans.worth_trying(parade.procession.units)
  risks = choices.map(plan => risk(plan, parade))

  // On a tie, this finds the earliest.
  best = risks.find_min_by(found => (found.wetted, found.endangered)) else panic("there's no plan")
  Call { plan: choices[best], wets_boots: risks[best].wetted > 0 }
}

// Returns the call that should show now, in place of one that was made earlier.
pub fn Call.judged_again(self, parade: Parade) -> Call {
  claim result.is_good(parade)

  // The orders change only for a drier plan, and not for one that would now win a tie.
  claim if is_beaten(@plan, parade) { result == call(parade) } else { result.plan == @plan }

  // Most calls wet nobody, and then the other plans needn't be played.
  wetted = risk(@plan, parade).wetted
  if wetted > 0 {
    choices = plans.worth_trying(parade.procession.units)
    if choices.any(plan => risk(plan, parade).wetted < wetted) { return call(parade) }
  }

  Call { plan: @plan, wets_boots: wetted > 0 }
}

// The player's orders can't spoil a call until time passes.
pub proof fn orders_leave_call_good(shown: Call, before: Parade, after: Parade) {
  require shown.is_good(before), after.is_same_apart_from_orders(before)
  claim shown.is_good(after)

  prove every plan: Plan { boots_wetted(plan, after) == boots_wetted(plan, before) } by {
    trials.plan_replaces_orders(plan, before, after)
  }
}
