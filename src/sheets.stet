// Writes the personal sheets, each of which says how one performer's show differs from usual.
import ./show { Duty, Name, Plan, Show, cast_text }
import ./turnarounds

// A sheet is saved as its words, so a later edit to the book can't alter what was published.
pub data Sheet { lines: List<Text> }

// Has a sheet for everyone who's in and whose show changes, and for nobody else.
pub fn write_all(show: Show, absent: Set<Name>, plan: Plan) -> Map<Name, Sheet> {
  usual = show.usual_plan()
  var sheets = Map<Name, Sheet>()
  for performer, _ in show.performers {
    if absent.has(performer) { continue }
    lines = write(show, usual, plan, performer)
    if not lines.is_empty() { sheets[performer] = Sheet { lines } }
  }

  sheets
}

fn write(show: Show, usual: Plan, plan: Plan, performer: Name) -> List<Text> {
  var lines = List<Text>()
  for at, duty in show.duties {
    if turnarounds.unfamiliar(show, usual, plan, at, performer) is some(turnaround) {
      lines.push("BETWEEN {turnaround}")
    }

    if change_to(duty, plan.cast(duty), performer) is some(line) { lines.push(line) }
  }

  lines
}

fn change_to(duty: Duty, cast: [Name], performer: Name) -> Text? {
  usual_cast = duty.usual_cast()
  if cast == usual_cast { return none }
  position = cast.find(performer) else {
    if not usual_cast.has(performer) { return none }
    reason = if cast.is_empty() { "it's cut" } else { "it goes to {cast_text(cast)}" }
    return "SKIP    {duty.heading()} ({duty.scene}): {reason}"
  }

  label = if usual_cast[position] == performer { "PARTNER" } else { "COVER  " }
  "{label} {duty.directions(cast, position)}"
}
