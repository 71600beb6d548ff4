// Shows the book, the state of the night and the sheets.
import ./night { Night }
import ./reply { Reply }
import ./show { Name, Show }

pub fn cast(show: Show) -> Reply {
  lines = show.performers.map((name, performer) => {
    spare = if show.is_spare(name) { " (spare)" } else { "" }
    tracks = performer.tracks.keys().sorted().join(", ")
    if tracks.is_empty() { "{name}{spare}" } else { "{name}{spare} knows {tracks}" }
  })

  Reply { lines }
}

pub fn track(show: Show, performer: Name) -> Reply {
  usual = show.usual_plan()
  lines = show.duties.filter_map(duty => {
    show.directions(usual, duty, try duty.usual_cast.find(performer))
  })

  Reply { lines }
}

pub fn status(night: Night) -> Reply {
  proposal = if night.is_proposal_current { "{night.proposal_number}" } else { "none" }
  Reply {
    lines: [absences(night), "proposal: {proposal}", publication(night)],
    summary: night.name,
  }
}

pub fn absences(night: Night) -> Text { "out: {roll(night.absent.keys())}" }

pub fn publication(night: Night) -> Text {
  edition = night.edition else return "published: nothing"
  hold = if edition.is_on_hold { " (ON HOLD)" } else { "" }
  "published: {edition.number}{hold}, with sheets for {roll(night.sheets.all().keys())}"
}

fn roll(names: [Name]) -> Text {
  if names.is_empty() { "nobody" } else { names.sorted().join(", ") }
}

pub fn sheet(night: Night, performer: Name) -> Reply {
  // The whole sheet is shown, under a warning if it's on hold.
  spec saved = night.sheets.row(performer)?.lines else []
  claim match night.edition {
    none => result.lines.is_empty()
    some(edition) if edition.is_on_hold =>
      result.lines is [warning, ..] and warning.starts_with("HOLD") and result.lines[1..] == saved
    some(_) if saved.size > 0 => result.lines == saved
    some(_) if night.absent.has(performer) => result.lines is ["You're marked out."]
    some(_) => result.lines is ["Your track is as usual."]
  }

  heading = "{performer}, {night.name}"
  edition = night.edition else return Reply { summary: "{heading}: nothing is published yet" }
  var lines = night.sheets.get(performer)?.lines else []
  if edition.is_on_hold {
    lines.insert(0, "HOLD    Things have changed since this was published. Ask the captain.")
  } else if lines.is_empty() {
    lines.push(
      if night.absent.has(performer) { "You're marked out." } else { "Your track is as usual." }
    )
  }

  Reply { lines, summary: "{heading}: plan {edition.number}" }
}
