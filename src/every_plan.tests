// A slow model for the planner's tests, which lists every plan of a small show.
import ./helpers { company }
import ./planner { Ruling }
import ./safety
import ./show { Duty, Name, Plan, Show }

// Tries every performer in every part, with none of the planner's help.
pub fn all_safe_plans(show: Show, absent: Set<Name>) -> List<Plan> {
  var casts = List<List<Name>>(), plans: List<Plan> = [Plan {}]
  for first in company {
    casts.push([first])
    for second in company { casts.push([first, second]) }
  }

  for duty in show.duties.filter(duty => not duty.is_moment()) {
    without = copy plans
    for cast in casts {
      if safety.passes(show, absent, with_cast(Plan {}, duty, cast)) {
        plans.append(without.map(plan => with_cast(plan, duty, cast)))
      }
    }
  }

  plans.retain(plan => safety.passes(show, absent, plan))

  // A safe plan is still safe without one of its moments, so they can be added one by one.
  for moment in show.duties.filter(duty => duty.is_moment()) {
    extended = plans.flat_map(plan => casts.map(cast => with_cast(plan, moment, cast)))
    plans.append(extended.filter(plan => safety.passes(show, absent, plan)))
  }

  plans
}

pub fn with_cast(take plan: Plan, duty: Duty, cast: List<Name>) -> Plan {
  plan.casts[duty.name] = cast
  plan
}

pub fn keeps_to(plan: Plan, rulings: Map<Name, Ruling>) -> Bool {
  rulings.all((duty, ruling) => match ruling {
    :give(cast) => plan.casts.get(duty) == cast
    :cut | :forced_cut => not plan.casts.has(duty)
  })
}
