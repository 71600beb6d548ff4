// What makes a plan safe to perform, and a check that's proved to accept just those plans. The
// planner isn't proved, so everything that it proposes goes through this check.
import ./show { Duty, Name, Plan, Show, Staging, is_inside }

// ## The rules

pub spec fn is_safe(show: Show, absent: Set<Name>, plan: Plan) -> Bool {
  all_cast_properly(show, absent, plan)
    and nobody_is_in_two_places(show, plan)
    and everybody_has_time(show, plan)
    and everybody_is_on_for_their_moments(show, plan)
}

// A duty goes whole to people who are in and know it, or else to nobody.
spec fn all_cast_properly(show: Show, absent: Set<Name>, plan: Plan) -> Bool {
  every duty in show.duties {
    plan.cast(duty).size == 0 or is_proper_cast(show, absent, duty, plan.cast(duty))
  }
}

spec fn is_proper_cast(show: Show, absent: Set<Name>, duty: Duty, cast: [Name]) -> Bool {
  cast.size == duty.usual_cast.size
    and (every performer in cast { show.performers.has(performer) and not absent.has(performer) })
    and if duty.kind is :lift {
      cast[0] != cast[1] and duty.cleared.has((cast[0], cast[1]))
    } else {
      cast[0] == duty.usual_cast[0]
        or duty.known_by.has(cast[0])
        or (show.performers.get(cast[0]) is some(cover) and cover.tracks.has(duty.usual_cast[0]))
    }
}

// Someone's duties overlap only where a moment is inside an entrance.
spec fn nobody_is_in_two_places(show: Show, plan: Plan) -> Bool {
  every j, second in show.duties {
    every i in 0..j {
      first = show.duties[i]
      overlaps = first.span.start < second.span.end and second.span.start < first.span.end
      every performer in plan.cast(second) {
        if overlaps and plan.cast(first).has(performer) {
          is_inside(second, first) or is_inside(first, second)
        }
      }
    }
  }
}

spec fn everybody_is_on_for_their_moments(show: Show, plan: Plan) -> Bool {
  every duty in show.duties {
    if duty.is_moment() {
      every performer in plan.cast(duty) { show.is_on(plan, duty, performer) }
    }
  }
}

spec fn everybody_has_time(show: Show, plan: Plan) -> Bool {
  every first in show.duties {
    every second in show.duties {
      every a, leaving in plan.coming_on(first) {
        every b, entering in plan.coming_on(second) {
          if leaving == entering and comes_next(show, plan, entering, first, second) {
            has_time(show, first, a, second, b)
          }
        }
      }
    }
  }
}

// Only a performer's next duty counts, since it may itself take them across the stage.
spec fn comes_next(show: Show, plan: Plan, performer: Name, first: Duty, second: Duty) -> Bool {
  first.span.start < second.span.start and every other in show.duties {
    not (first.span.start < other.span.start < second.span.start
      and plan.coming_on(other).has(performer))
  }
}

spec fn has_time(show: Show, first: Duty, a: Int, second: Duty, b: Int) -> Bool {
  leaving = first.stagings.get(a) else return false
  entering = second.stagings.get(b) else return false
  is_long_enough(show, leaving, entering, second.span.start - first.span.end)
}

spec fn is_long_enough(show: Show, first: Staging, second: Staging, gap: Int) -> Bool {
  timed = show.crossings.get((first.to, second.from))
  if first.to != second.from and timed is none { return false }
  crossing = if first.to == second.from { 0 } else { timed else 0 }

  if first.costume == second.costume { return gap >= crossing }
  worn = show.costumes.get(first.costume) else return false
  next = show.costumes.get(second.costume) else return false
  gap >= worn.to_take_off + next.to_put_on + crossing
}

// What the rules mean for someone who's given a moment: they're in an entrance that lasts from its
// start to its end, and have nothing else to do meanwhile, not even another moment.
pub proof fn a_moment_can_be_done(show: Show, absent: Set<Name>, plan: Plan, at: Int, name: Name) {
  require is_safe(show, absent, plan), 0 <= at < show.duties.size
  require show.duties[at].is_moment(), plan.cast(show.duties[at]).has(name)

  spec span = show.duties[at].span
  claim any i, entrance in show.duties {
    entrance.kind is :entrance
      and plan.cast(entrance).has(name)
      and entrance.span.start <= span.start
      and span.end <= entrance.span.end
      and every j, other in show.duties {
        if j != at and j != i and plan.cast(other).has(name) {
          other.span.end <= span.start or span.end <= other.span.start
        }
      }
  }
}

// ## The check

// Stops the command if a plan is unsafe, which only a bug can cause.
pub fn insist(show: Show, absent: Set<Name>, plan: Plan) {
  claim is_safe(show, absent, plan)
  claim before reject {
    not (show.is_in_running_order() and is_safe(show, absent, plan))
  }

  claim never panics except [reject]

  if not passes(show, absent, plan) { reject() }
}

fn reject() -> never { panic("a proposal is unsafe") }

pub fn passes(show: Show, absent: Set<Name>, plan: Plan) -> Bool {
  claim if result { is_safe(show, absent, plan) }
  claim if show.is_in_running_order() and is_safe(show, absent, plan) { result }
  claim never panics

  casts_pass(show, absent, plan)
    and order_passes(show, plan)
    and gaps_pass(show, plan)
    and moments_pass(show, plan)
}

fn casts_pass(show: Show, absent: Set<Name>, plan: Plan) -> Bool {
  claim result == all_cast_properly(show, absent, plan)

  show.duties.all(duty => cast_passes(show, absent, duty, plan.cast(duty)))
}

fn cast_passes(show: Show, absent: Set<Name>, duty: Duty, cast: [Name]) -> Bool {
  claim result == (cast.size == 0 or is_proper_cast(show, absent, duty, cast))

  if cast.any(name => absent.has(name) or not show.performers.has(name)) { return false }
  track = duty.usual_cast[0]
  match cast {
    [] => true
    [base, flyer] if duty.kind is :lift => base != flyer and duty.cleared.has((base, flyer))
    [name] if duty.kind is not :lift => name == track
      or duty.known_by.has(name)
      or (show.performers.get(name)?.tracks.has(track) else false)
    else => false
  }
}

fn order_passes(show: Show, plan: Plan) -> Bool {
  claim result == is_in_order(show, plan)

  every j in 0..show.duties.size {
    every i in 0..j { pair_passes(plan, show.duties[i], show.duties[j]) }
  }
}

fn pair_passes(plan: Plan, first: Duty, second: Duty) -> Bool {
  claim result == pair_is_in_order(plan, first, second)

  first.span.end <= second.span.start
    or first.surrounds(second)
    or second.surrounds(first)
    or plan.cast(second).all(performer => not plan.cast(first).has(performer))
}

fn gaps_pass(show: Show, plan: Plan) -> Bool {
  claim result == all_arrive_in_time(show, plan)

  every at, duty in show.duties {
    every position in 0..plan.coming_on(duty).size { arrival_passes(show, plan, at, position) }
  }
}

fn arrival_passes(show: Show, plan: Plan, at: Int, position: Int) -> Bool {
  claim result == arrives_in_time(show, plan, at, position)

  second = show.duties[at]
  performer = plan.coming_on(second)[position]
  previous =
    show.duties[..at].find_last_where(duty => plan.coming_on(duty).has(performer)) else return true
  first = show.duties[previous]
  every earlier_position, name in plan.coming_on(first) {
    name != performer or turnaround_passes(show, first, earlier_position, second, position)
  }
}

fn turnaround_passes(show: Show, first: Duty, a: Int, second: Duty, b: Int) -> Bool {
  claim result == has_time(show, first, a, second, b)

  show.turnaround(first.stagings[a], second.stagings[b]) is some(needed)
    and first.span.end + needed <= second.span.start
}

fn moments_pass(show: Show, plan: Plan) -> Bool {
  claim result == everybody_is_on_for_their_moments(show, plan)

  show.duties.all(duty => {
    not duty.is_moment()
      or plan.cast(duty).all(performer => show.entrance_for(plan, duty, performer) is not none)
  })
}

// ## Why the check is enough
// The rules go by the clock, and the check goes by positions in the running order.

spec fn is_in_order(show: Show, plan: Plan) -> Bool {
  every j in 0..show.duties.size {
    every i in 0..j { pair_is_in_order(plan, show.duties[i], show.duties[j]) }
  }
}

spec fn pair_is_in_order(plan: Plan, first: Duty, second: Duty) -> Bool {
  first.span.end <= second.span.start
    or is_inside(second, first)
    or is_inside(first, second)
    or every performer in plan.cast(second) { not plan.cast(first).has(performer) }
}

spec fn all_arrive_in_time(show: Show, plan: Plan) -> Bool {
  every at, duty in show.duties {
    every position in 0..plan.coming_on(duty).size { arrives_in_time(show, plan, at, position) }
  }
}

spec fn arrives_in_time(show: Show, plan: Plan, at: Int, position: Int) -> Bool {
  second = show.duties.get(at) else return false
  performer = plan.coming_on(second).get(position) else return false
  every i in 0..at {
    first = show.duties[i]
    every a, leaving in plan.coming_on(first) {
      if leaving == performer
          and (every k in i + 1..at { not plan.coming_on(show.duties[k]).has(performer) }) {
        has_time(show, first, a, second, position)
      }
    }
  }
}
