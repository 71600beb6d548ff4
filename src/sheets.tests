import random
import ./helpers { company, company_with, pick, random_duties, send, send_all }
import ./safety
import ./state { State }

const duty_count = 6

fn random_command(edit rng: random.Rng) -> Text {
  duty = "d{rng.below(duty_count)}"
  one = company[rng.below(company.size)]
  other = company[rng.below(company.size)]
  match rng.below(8) {
    0 => "OUT {one}"
    1 => "IN {one} {other}"
    2 => "GIVE {duty} {one}"
    3 => "{pick(edit rng, "GIVE CLEAR UNCLEAR")} {duty} {one} {other}"
    4 => "{pick(edit rng, "CUT UNDO")} {duty}"
    5 => "{pick(edit rng, "KNOWS FORGETS")} {one} TRACK {other}"
    6 => "CROSSING left {pick(edit rng, "right balcony")} {pick(edit rng, "0:05 0:50")}"
    else => if rng.below(2) == 0 { "DROP DUTY {duty}" } else { "DROP PERFORMER {one}" }
  }
}

// The show that would happen if everyone who's in did their usual track, as amended by the words on
// their sheet.
fn performed(edit state: State, tonight: Show) -> Plan {
  var parts = Map<Name, List<(Int, Name)>>()
  for performer, _ in tonight.performers {
    if state.night.absent.has(performer) { continue }
    sheet = send(edit state, "SHEET {performer}")
    for duty in tonight.duties {
      line = sheet.lines().first_where(text => text.contains(" {duty.name} (ball)")) else ""
      if line.starts_with("  SKIP") { continue }
      position = if line.starts_with("  COVER") {
        if line.contains("lifted by") { 1 } else { 0 }
      } else {
        duty.parts.find_where(part => part.track == performer) else continue
      }

      parts.get_or_insert(duty.name, []).push((position, performer))
    }
  }

  var plan = Plan {}
  for duty, taken in parts {
    expect taken.map(part => part.0).sorted() == List.filled_by(taken.size, position => position)
    plan.casts[duty] = taken.sorted().map(part => part.1)
  }

  plan
}

test "whatever the captain does, a cast who follow their sheets give a safe, whole show" (
  seed: u32,
) {
  var rng = random.new(seed)
  var state = company_with(random_duties(edit rng, duty_count))
  for _ in 0..12 {
    _ = send(edit state, random_command(edit rng))
    send_all(edit state, "PROPOSE")
    tonight = state.book.show()
    for duty in tonight.duties {
      if state.night.split.plan.cast(duty).is_empty() { _ = send(edit state, "CUT {duty.name}") }
    }

    proposed = state.night.split.plan
    is_covered = tonight.duties.all(duty => duty.need is :optional or proposed.casts.has(duty.name))
    response = send(edit state, "PUBLISH {state.night.proposal_number}")
    expect response.starts_with(if is_covered { "OK" } else { "ERR essential" })
    if not is_covered { continue }

    plan = performed(edit state, tonight)
    expect plan == proposed
    expect safety.passes(tonight, state.night.absent, plan)
  }
}

test "someone who loses a duty is told of the crossing that it leaves them" {
  var state = company_with("""
    LINE hello ball 0:00-0:10 essential ann coat left left
    ENTRANCE dash ball 0:20-0:25 optional ann coat left right
    LINE goodbye ball 1:00-1:10 essential ann coat right right
    KNOWS sam DUTY dash
    PROPOSE
    GIVE dash sam
    PUBLISH 2
    """)
  expect send(edit state, "SHEET ann") == """
      SKIP    0:20-0:25 entrance dash (ball): it goes to sam
      BETWEEN after hello, cross left to right (takes 0:40 of 0:50)
    OK ann, first-night: plan 2
    """
}
