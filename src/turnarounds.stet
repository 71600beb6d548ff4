// Describes what a performer has to do between one duty and their next, leaving out moments.
import ./show { Duty, Name, Plan, Show, Staging, clock }

// One performer's part in one duty.
data Appearance { duty: read Duty, position: Int }

fn Appearance.staging(self) -> read Staging { @duty.stagings[@position] }

fn appearance_in(plan: Plan, duty: Duty, performer: Name) -> Appearance? {
  Appearance { duty, position: try plan.coming_on(duty).find(performer) }
}

fn first_appearance(plan: Plan, duties: [Duty], performer: Name) -> Appearance? {
  appearance_in(
    plan,
    try duties.first_where(duty => plan.coming_on(duty).has(performer)),
    performer,
  )
}

fn last_appearance(plan: Plan, duties: [Duty], performer: Name) -> Appearance? {
  appearance_in(plan, try duties.last_where(duty => plan.coming_on(duty).has(performer)), performer)
}

// Whether a performer has to change or cross before a duty, in a way that they usually don't.
pub spec fn is_new(show: Show, usual: Plan, plan: Plan, at: Int, performer: Name) -> Bool {
  any earlier in 0..at {
    route(show, plan, earlier, at, performer) is some((a, b))
      and route(show, usual, earlier, at, performer) != (a, b)
      and show.duties[earlier].stagings.get(a) is some(first)
      and show.duties[at].stagings.get(b) is some(second)
      and (first.costume != second.costume or first.to != second.from)
  }
}

// A performer's positions in the casts of two duties, if they go straight from one to the other.
spec fn route(show: Show, plan: Plan, from: Int, to: Int, performer: Name) -> (Int, Int)? {
  if not (0 <= from < to < show.duties.size) { return none }
  if any k in from + 1..to { plan.coming_on(show.duties[k]).has(performer) } { return none }
  leaving = try plan.coming_on(show.duties[from]).find_where(name => name == performer)
  entering = try plan.coming_on(show.duties[to]).find_where(name => name == performer)
  (leaving, entering)
}

// Describes the change and the crossing before a performer's duty, unless there's nothing to do or
// it's one that they make every night.
pub fn unfamiliar(show: Show, usual: Plan, plan: Plan, at: Int, performer: Name) -> Text? {
  claim (result is not none) == is_new(show, usual, plan, at, performer)

  (first, second) = try leading_to(show, plan, at, performer)
  if leading_to(show, usual, at, performer) == (first, second) { return none }
  if steps(first.staging(), second.staging()).is_empty() { return none }
  "after {first.duty.name}, {describe(show, first, second)}"
}

fn leading_to(show: Show, plan: Plan, at: Int, performer: Name) -> (Appearance, Appearance)? {
  second = try appearance_in(plan, show.duties[at], performer)
  (try last_appearance(plan, show.duties[..at], performer), second)
}

// Says what stops a performer from adding one part of a duty to what the plan already gives them.
pub fn obstacle(show: Show, plan: Plan, at: Int, position: Int, performer: Name) -> Text? {
  wanted = Appearance { duty: show.duties[at], position }
  if last_appearance(plan, show.duties[..at], performer) is some(previous)
      and hindrance(show, previous, wanted, "after", previous.duty.name) is some(reason) {
    return reason
  }

  next = try first_appearance(plan, show.duties[at + 1..], performer)
  hindrance(show, wanted, next, "before", next.duty.name)
}

fn hindrance(show: Show, first: Appearance, second: Appearance, when: Str, other: Name) -> Text? {
  gap = second.duty.span.start - first.duty.span.end
  if gap < 0 { return "is doing {other}" }
  if show.turnaround(first.staging(), second.staging()) is some(needed) and needed <= gap {
    return none
  }

  "can't {describe(show, first, second)} {when} {other}"
}

fn describe(show: Show, first: Appearance, second: Appearance) -> Text {
  require first.duty.span.end <= second.duty.span.start

  todo = steps(first.staging(), second.staging()).join(" and ")
  needed = show.turnaround(first.staging(), second.staging()) else return "{todo} (never timed)"
  "{todo} (takes {clock(needed)} of {clock(second.duty.span.start - first.duty.span.end)})"
}

fn steps(first: Staging, second: Staging) -> List<Text> {
  var todo = List<Text>()
  if first.costume != second.costume { todo.push("change {first.costume} to {second.costume}") }
  if first.to != second.from { todo.push("cross {first.to} to {second.from}") }
  todo
}
