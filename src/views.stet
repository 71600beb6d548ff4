// What the captain is shown.
import ./reply { Reply }
import ./show { Name, Show }

pub fn cast(show: Show) -> Reply { Reply { lines: show.performers.map((name, _) => "{name}") } }

pub fn track(show: Show, performer: Name) -> Reply {
  lines = show.duties.filter_map(duty => {
    duty.directions(try duty.parts.find_where(part => part.track == performer))
  })

  Reply { lines }
}
