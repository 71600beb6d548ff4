import random
import ./generate { duty_count, random_command, random_show }
import ./helpers { company_with, send, send_all }
import ./safety
import ./state { State }

// The show that would happen if everyone who's in did their usual track, as amended by the words on
// their sheet.
fn performed(edit state: State, tonight: Show) -> Plan {
  var parts = Map<Name, List<(Int, Name)>>()
  for performer, _ in tonight.performers {
    if state.night.absent.has(performer) { continue }
    sheet = send(edit state, "SHEET {performer}")
    for duty in tonight.duties {
      line = sheet.lines().first_where(text => text.contains(" {duty.name} (ball)")) else ""
      if line.starts_with("  SKIP") { continue }
      position = if line.starts_with("  COVER") {
        if line.contains("lifted by") { 1 } else { 0 }
      } else {
        duty.usual_cast.find(performer) else continue
      }

      parts.get_or_insert(duty.name, []).push((position, performer))
    }
  }

  var plan = Plan {}
  for duty, taken in parts {
    expect taken.map(part => part.0).sorted() == List.filled_by(taken.size, position => position)
    plan.casts[duty] = taken.sorted().map(part => part.1)
  }

  plan
}

test "whatever the captain does, a cast who follow their sheets give a safe, whole show" (
  seed: u32,
) {
  var rng = random.new(seed)
  var state = company_with(random_show(edit rng, duty_count, has_moments: each(false, true)))
  for _ in 0..16 {
    _ = send(edit state, random_command(edit rng, state, :edits))
    send_all(edit state, "PROPOSE")
    tonight = state.book.show()
    for duty in tonight.duties {
      if state.night.split.plan.cast(duty).is_empty() { _ = send(edit state, "CUT {duty.name}") }
    }

    proposed = state.night.split.plan
    is_covered = tonight.duties.all(duty => duty.need is :optional or proposed.casts.has(duty.name))
    response = send(edit state, "PUBLISH {state.night.proposal_number}")
    expect response.starts_with(if is_covered { "OK" } else { "ERR essential" })
    if not is_covered { continue }

    plan = performed(edit state, tonight)
    expect plan == proposed
    expect safety.passes(tonight, state.night.absent, plan)
  }
}

test "KEEP is only for the one of a pair who comes to their lift from a new entrance" {
  var state = company_with("""
    ENTRANCE waltz-1 ball 1:00-3:00 essential ann gown left left
    ENTRANCE waltz-2 ball 1:00-3:00 optional bea coat left left
    ENTRANCE waltz-3 ball 1:00-3:00 essential cal coat left left
    MOMENT LIFT swan ball 2:00-2:10 essential cal bea On the last bar
    KNOWS bea TRACK ann
    CLEAR swan cal bea
    OUT ann
    PROPOSE
    CUT waltz-2
    PUBLISH 2
    """)
  expect send(edit state, "SHEET bea") == """
      COVER   1:00-3:00 entrance waltz-1 (ball) for ann, left to left in gown
      SKIP    1:00-3:00 entrance waltz-2 (ball): it's cut
      KEEP    2:00-2:10 lift swan (ball), lifted by cal, during waltz-1: On the last bar
    OK bea, first-night: plan 2
    """
  expect send(edit state, "SHEET cal").starts_with("  Your track is as usual.\n")
}

test "someone who loses a duty is told of the crossing that it leaves them" {
  var state = company_with("""
    LINE hello ball 0:00-0:10 essential ann coat left left
    ENTRANCE dash ball 0:20-0:25 optional ann coat left right
    LINE goodbye ball 1:00-1:10 essential ann coat right right
    KNOWS sam DUTY dash
    PROPOSE
    GIVE dash sam
    PUBLISH 2
    """)
  expect send(edit state, "SHEET ann") == """
      SKIP    0:20-0:25 entrance dash (ball): it goes to sam
      BETWEEN after hello, cross left to right (takes 0:40 of 0:50)
    OK ann, first-night: plan 2
    """
}

// ## A plain version of the sheets
// The claims say which lines a sheet has, and this checks their words. It calls none of the code
// that writes them.

fn minutes(seconds: Int) -> Text { "{seconds / 60}:{seconds % 60 / 10}{seconds % 10}" }

fn expected_sheet(tonight: Show, plan: Plan, performer: Name) -> List<Text> {
  var lines = List<Text>()
  var latest: (Int, Int)? = none, usual_latest: (Int, Int)? = none  // a duty, and a part in it
  for at, duty in tonight.duties {
    cast: List<Name> = plan.casts.get(duty.name) else []
    tracks = duty.usual_cast
    heading =
      "{minutes(duty.span.start)}-{minutes(duty.span.end)} {duty.kind.name} {duty.name} (ball)"
    if cast.find(performer) is some(position) {
      var setting = "", is_changed = cast != tracks
      if duty.stagings.get(position) is some(part) {
        if latest is some((earlier, earlier_position))
            and (latest != usual_latest or tracks[position] != performer) {
          lines.append(
            expected_between(tonight, tonight.duties[earlier], earlier_position, duty, part)
          )
        }

        setting = "{part.from} to {part.to} in {part.costume}"
        latest = (at, position)
      } else {
        // A moment is done from whatever the performer last came on for.
        (entered, _) = latest else panic("{performer} isn't on for {duty.name}")
        entrance = tonight.duties[entered]
        expect entrance.kind is :entrance and entrance.span.end >= duty.span.end
        setting = "during {entrance.name}"
        if entrance.usual_cast[0] != performer { is_changed = true }
      }

      opening = if cast == tracks {
        "KEEP    {heading}"
      } else if tracks[position] == performer {
        "PARTNER {heading}"
      } else {
        "COVER   {heading} for {tracks[position]}"
      }

      partner: Text = match (cast.size, position) {
        (1, _) => ""
        (_, 0) => ", lifting {cast[1]}"
        else => ", lifted by {cast[0]}"
      }

      if is_changed { lines.push("{opening}{partner}, {setting}") }
    } else if tracks.has(performer) {
      reason = if cast.is_empty() { "it's cut" } else { "it goes to {cast.join(" lifting ")}" }
      lines.push("SKIP    {heading}: {reason}")
    }

    if duty.stagings.size > 0 and tracks.find(performer) is some(position) {
      usual_latest = (at, position)
    }
  }

  if lines.is_empty() { ["Your track is as usual."] } else { lines }
}

fn expected_between(
  tonight: Show,
  first: Duty,
  position: Int,
  second: Duty,
  next: show.Staging,
) -> List<Text> {
  worn = first.stagings[position]
  var steps = List<Text>(), needed = 0
  if worn.costume != next.costume {
    steps.push("change {worn.costume} to {next.costume}")
    needed += tonight.costumes[worn.costume].to_take_off + tonight.costumes[next.costume].to_put_on
  }

  if worn.to != next.from {
    steps.push("cross {worn.to} to {next.from}")
    needed += tonight.crossings[(worn.to, next.from)]
  }

  if steps.is_empty() { return [] }
  gap = second.span.start - first.span.end
  ["BETWEEN after {first.name}, {steps.join(" and ")} (takes {minutes(needed)} of {minutes(gap)})"]
}

// A GIVE that has stopped working leaves its duty open, and never with another cast.
fn expect_rulings_are_obeyed(state: State) {
  for duty, cast in state.night.split.plan.casts {
    ruling = state.night.rulings.get(duty) else continue
    expect ruling == :give(cast)
  }
}

test "after every command, each sheet is on hold or is word for word the published plan's" (
  seed: u32,
) {
  var rng = random.new(seed), published: Plan? = none
  var state = company_with(random_show(edit rng, duty_count, has_moments: each(false, true)))
  for _ in 0..32 {
    line = random_command(edit rng, state, :publishing)
    if send(edit state, line).starts_with("ERR") { continue }
    if line.starts_with("PUBLISH") { published = state.night.split.plan }
    if line.starts_with("NIGHT") { published = none }
    if state.night.is_proposal_current { expect_rulings_are_obeyed(state) }

    tonight = state.book.show()
    for performer, _ in tonight.performers {
      sheet = send(edit state, "SHEET {performer}")
      lines: List<Text> = sheet.lines().filter_map(text => "{try text.strip_prefix("  ")}")
      match published {
        none => expect lines.is_empty()
        some(_) if sheet.starts_with("  HOLD") => expect not line.starts_with("PUBLISH")
        some(_) if state.night.absent.has(performer) => expect lines == ["You're marked out."]
        some(plan) => expect lines == expected_sheet(tonight, plan, performer)
      }
    }
  }
}
