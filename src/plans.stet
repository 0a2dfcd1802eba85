// The bridge keeper's plans: what each one orders, and which are worth trying.
import ./parade { Parade }
import ./units { Order, Unit }
import ./weight { bridge_length }

// `halt_from` has the place of the first unit that halts, where the leader's is 0.
pub type Plan = all_march | all_break_step | halt_from(Size)

pub fn Plan.order_for(self, at: Size) -> Order {
  match self {
    :all_march => :march
    :all_break_step => :break_step
    :halt_from(first) => if at >= first { :halt } else { :break_step }
  }
}

// Whether each unit that hasn't crossed has been told what the plan's words say, and nothing else
// has changed.
pub spec fn Plan.is_delivered(self, before: Parade, after: Parade) -> Bool {
  (units, now) = (before.procession.units, after.procession.units)
  after.is_same_apart_from_units(before) and now.size == units.size and every at, unit in units {
    now[at]
      == if unit.front - unit.kind.length >= bridge_length {
        unit
      } else {
        Unit {
          ..unit,
          order: match self {
            :all_march => :march
            :halt_from(first) if at >= first => :halt
            else => :break_step
          },
        }
      }
  }
}

// Gives each unit its part in the plan, as an ordinary order.
pub fn Plan.give_orders(self, edit parade: Parade) {
  claim @is_delivered(old parade, parade)

  for at in 0..parade.procession.units.size { parade.command(at, @order_for(at)) }
}

// Whether giving the plan would change any order. A unit that has crossed takes none.
pub fn Plan.would_change(self, units: [Unit]) -> Bool {
  claim result == any at, unit in units { not unit.has_crossed() and unit.order != @order_for(at) }

  for at, unit in units {
    if not unit.has_crossed() and unit.order != @order_for(at) { return true }
  }

  false
}

// Whether this is one of the keeper's plans. A float is only halted to let those ahead of it get
// clear.
pub spec fn Plan.is_tried(self, units: [Unit]) -> Bool {
  :halt_from(at) = self else return true
  0 < at < units.size and units[at].kind is :float and not units[at - 1].has_crossed()
}

// Returns the plans that are worth trying, with the one that wins a tie first.
pub fn worth_trying(units: [Unit]) -> List<Plan> {
  claim every plan: Plan { result.has(plan) == plan.is_tried(units) }
  claim result.size >= 2 and result[0] is :all_march and result[1] is :all_break_step

  var plans: List<Plan> = [:all_march, :all_break_step]
  for at in reverse 1..units.size {
    invariant every plan: Plan {
      plans.has(plan) == (plan.is_tried(units) and not (plan is :halt_from(first) and first < at))
    }

    if units[at].kind is :float and not units[at - 1].has_crossed() { plans.push(:halt_from(at)) }
  }

  plans
}
