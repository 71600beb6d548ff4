// Shows the captain a proposal.
import ./night { Fate, Night }
import ./reply { Reply }
import ./show { Duty, Name, Plan, Show, cast_text }
import ./turnarounds

// A line for each scene, in running order.
pub fn overview(show: Show, night: Night) -> Reply {
  night.check_proposal_is_current()
  lines = Set.of(show.duties.map(duty => duty.scene)).keys().map(name => {
    duties = show.duties.filter(duty => duty.scene == name)
    "{scene_heading(show, name)}: {tally(night, duties, Fate.all)}"
  })

  Reply { lines, summary: verdict(show, night) }
}

// A line for each duty, and under it any change or crossing before it that's new tonight, or for a
// moment, the entrance that it's done from.
pub fn scene(show: Show, night: Night, name: Name) -> Reply {
  if not show.scenes.has(name) { fail reply.missing("scene", name) }
  night.check_proposal_is_current()
  usual = show.usual_plan()
  var lines = List<Text>()
  for at, duty in show.duties {
    if duty.scene != name { continue }
    lines.push(duty_line(night, duty))
    for performer in night.split.plan.cast(duty) {
      detail = if duty.is_moment() {
        show.during(night.split.plan, duty, performer)
      } else {
        turnarounds.unfamiliar(show, usual, night.split.plan, at, performer) else continue
      }

      lines.push("{margin("")}  {performer}: {detail}")
    }
  }

  Reply { lines, summary: verdict(show, night) }
}

// A line for the duty that was ruled on, and for each that changed because of it, in any scene.
pub fn consequences(show: Show, night: Night, before: Plan, ruled_on: Name) -> Reply {
  changed = show.duties.filter(
    duty => duty.name == ruled_on or night.split.plan.cast(duty) != before.cast(duty)
  )
  Reply { lines: changed.map(duty => duty_line(night, duty)), summary: verdict(show, night) }
}

// A line for each cast that could do a duty, with what's in their way tonight.
pub fn candidates(show: Show, night: Night, name: Name) -> Reply {
  at = show.duties.find_where(duty => duty.name == name) else fail reply.missing("duty", name)
  lines = show.casts_for(show.duties[at]).map(cast => {
    reasons = obstacles(show, night, at, cast).join("; ")
    if reasons.is_empty() { cast_text(cast) } else { "{cast_text(cast)}: {reasons}" }
  })

  Reply { lines, summary: if night.is_proposal_current { verdict(show, night) } else { "" } }
}

fn obstacles(show: Show, night: Night, at: Int, cast: [Name]) -> List<Text> {
  var reasons = List<Text>()
  for position, performer in cast {
    subject = if cast.size > 1 { "{performer} " } else { "" }
    if night.absent.has(performer) {
      reasons.push("{subject}is out")
    } else if night.is_proposal_current {
      reason = obstacle(show, night.split.plan, at, position, performer) else continue
      reasons.push("{subject}{reason}")
    }
  }

  reasons
}

fn obstacle(show: Show, plan: Plan, at: Int, position: Int, performer: Name) -> Text? {
  duty = show.duties[at]
  if not duty.is_moment() {
    return turnarounds.obstacle(show, plan, at, position, performer)
  }

  if show.entrance_for(plan, duty, performer) is none { return "isn't on then" }
  other = try show.duties.first_where(
    other => other.competes_with(duty) and plan.cast(other).has(performer)
  )
  "is doing {other.name}"
}

fn verdict(show: Show, night: Night) -> Text {
  unsettled = tally(night, show.duties, [:cut_proposed, :uncovered])
  "proposal {night.proposal_number}: {if unsettled.is_empty() { "ready" } else { unsettled }}"
}

fn scene_heading(show: Show, name: Name) -> Text {
  title = show.scenes[name].title
  if title.is_empty() { name } else { "{name} ({title})" }
}

fn tally(night: Night, duties: [Duty], fates: [Fate]) -> Text {
  counts = fates.filter_map(fate => {
    count = duties.count(duty => night.fate(duty) == fate)
    if count > 0 { "{count} {fate.label}" } else { none }
  })

  counts.join(", ")
}

fn duty_line(night: Night, duty: Duty) -> Text {
  fate = night.fate(duty)
  var line = "{margin(fate.label)}{duty.heading()}: {cast_text(duty.usual_cast)}"
  if fate is :recast { line.add(" -> {cast_text(night.split.plan.cast(duty))}") }
  if night.rulings.get(duty.name) is some(:give(cast)) {
    line.add(
      if fate is :usual | :recast {
        " (given)"
      } else {
        " (given to {cast_text(cast)}, which no longer works)"
      }
    )
  }

  if night.split.gave_up_on.has(duty.name) { line.add(" (not every reshuffle was tried)") }
  line
}

fn margin(label: Str) -> Text { label.pad_end(10) }
