// Writes the personal sheets, each of which says how one performer's show differs from usual.
import ./show { Duty, Name, Plan, Show, cast_text, is_inside }
import ./turnarounds

// A sheet is saved as its words, so a later edit to the book can't alter what was published.
pub data Sheet { lines: List<Text> }

// ## What a sheet has to say

// The lines tell a performer of every change that the plan makes to their show, and nothing else.
pub spec fn tells(lines: [Text], show: Show, plan: Plan, performer: Name) -> Bool {
  opaque
  any usual: Plan {
    show.is_usual(usual) and lists_changes(lines, show, usual, plan, performer, show.duties.size)
  }
}

// The same, for the first `count` duties.
spec fn lists_changes(
  lines: [Text],
  show: Show,
  usual: Plan,
  plan: Plan,
  performer: Name,
  count: Int,
) -> Bool {
  if count > show.duties.size { return false }
  has_each_duty = every at in 0..count {
    duty = show.duties[at]
    if is_change(show, plan, duty, performer) {
      change_to(show, plan, duty, performer) is some(line) and lines.has(line)
    }
  }

  has_each_turnaround = every at in 0..count {
    if turnarounds.is_new(show, usual, plan, at, performer) {
      turnaround_before(show, usual, plan, at, performer) is some(line) and lines.has(line)
    }
  }

  has_nothing_else = every line in lines {
    any at in 0..count {
      duty = show.duties[at]
      change_to(show, plan, duty, performer) == line
        or turnaround_before(show, usual, plan, at, performer) == line
    }
  }

  has_each_duty and has_each_turnaround and has_nothing_else
}

// A duty that's recast or cut changes the show of everyone who does it, tonight or usually. So
// does a moment, for someone who does it from an entrance that isn't usually theirs.
spec fn is_change(show: Show, plan: Plan, duty: Duty, performer: Name) -> Bool {
  cast = plan.cast(duty)
  if cast != duty.usual_cast { return cast.has(performer) or duty.usual_cast.has(performer) }
  cast.has(performer) and any entrance in show.duties {
    is_inside(duty, entrance)
      and plan.cast(entrance).has(performer)
      and not entrance.usual_cast.has(performer)
  }
}

// ## Writing them

// Has a sheet for everyone who's in and whose show changes, and for nobody else.
pub fn write_all(show: Show, absent: Set<Name>, plan: Plan) -> Map<Name, Sheet> {
  claim every performer: Name {
    if show.has_distinct_duties() and show.performers.has(performer) and not absent.has(performer) {
      tells(result.get(performer)?.lines else [], show, plan, performer)
    }
  }

  claim every performer: Name {
    if result.has(performer) { show.performers.has(performer) and not absent.has(performer) }
  }

  usual = show.usual_plan()
  var sheets = Map<Name, Sheet>()
  for performer, _ in show.performers {
    if absent.has(performer) { continue }
    lines = write(show, usual, plan, performer)
    if not lines.is_empty() { sheets[performer] = Sheet { lines } }
  }

  sheets
}

fn write(show: Show, usual: Plan, plan: Plan, performer: Name) -> List<Text> {
  claim if show.is_usual(usual) { tells(result, show, plan, performer) }

  var lines = List<Text>()
  for at, duty in show.duties {
    invariant lists_changes(lines, show, usual, plan, performer, at)

    if turnaround_before(show, usual, plan, at, performer) is some(line) { lines.push(line) }
    if change_to(show, plan, duty, performer) is some(line) { lines.push(line) }
  }

  lines
}

fn turnaround_before(show: Show, usual: Plan, plan: Plan, at: Int, performer: Name) -> Text? {
  claim (result is not none) == turnarounds.is_new(show, usual, plan, at, performer)

  "BETWEEN {try turnarounds.unfamiliar(show, usual, plan, at, performer)}"
}

fn change_to(show: Show, plan: Plan, duty: Duty, performer: Name) -> Text? {
  claim (result is not none) == is_change(show, plan, duty, performer)

  // The line is about this duty, and gives the directions for the performer's own part in it.
  claim if result is some(line) {
    match plan.cast(duty).find(performer) {
      some(position) => line.ends_with(show.directions(plan, duty, position))
      none => line.starts_with("SKIP    {duty.heading()}")
    }
  }

  // Nobody is told to skip a duty that they're in, or to do one that they aren't in.
  claim if result is some(line) {
    line.starts_with("SKIP") == not plan.cast(duty).has(performer)
  }

  cast = plan.cast(duty)
  if cast == duty.usual_cast {
    position = try cast.find(performer)
    if not has_new_entrance(show, plan, duty, performer) { return none }
    return "KEEP    {show.directions(plan, duty, position)}"
  }

  position = cast.find(performer) else {
    if not duty.usual_cast.has(performer) { return none }
    reason = if cast.is_empty() { "it's cut" } else { "it goes to {cast_text(cast)}" }
    return "SKIP    {duty.heading()} ({duty.scene}): {reason}"
  }

  label = if duty.usual_cast[position] == performer { "PARTNER" } else { "COVER  " }
  "{label} {show.directions(plan, duty, position)}"
}

fn has_new_entrance(show: Show, plan: Plan, duty: Duty, performer: Name) -> Bool {
  duty.is_moment()
    and show.duties.any(
      entrance => entrance.surrounds(duty)
        and plan.cast(entrance).has(performer)
        and not entrance.usual_cast.has(performer)
    )
}
