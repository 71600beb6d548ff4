// What the captain is shown.
import ./night { Night }
import ./reply { Reply }
import ./show { Duty, Name, Show, cast_text }

pub fn cast(show: Show) -> Reply {
  lines = show.performers.map((name, performer) => {
    spare = if show.is_spare(name) { " (spare)" } else { "" }
    tracks = performer.tracks.keys().sorted().join(", ")
    if tracks.is_empty() { "{name}{spare}" } else { "{name}{spare} knows {tracks}" }
  })

  Reply { lines }
}

pub fn track(show: Show, performer: Name) -> Reply {
  lines = show.duties.filter_map(duty => {
    duty.directions(try duty.parts.find_where(part => part.track == performer))
  })

  Reply { lines }
}

pub fn who(show: Show, duty: Duty) -> Reply {
  Reply { lines: show.casts_for(duty).map(names => cast_text(names)) }
}

pub fn absences(night: Night) -> Text {
  "out: {if night.absent.is_empty() { "nobody" } else { night.absent.keys().sorted().join(", ") }}"
}
