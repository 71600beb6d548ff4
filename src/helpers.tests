// Drives the commands as a captain's connection does, but with no network or disk.
import random
import ./commands
import ./protocol
import ./reply { Reply }
import ./show { Name, Plan, clock }
import ./state { State }

pub fn send(edit state: State, line: Str) -> Text {
  var draft = copy state
  reply = carry_out(edit draft, line) catch refusal { return refusal.render().trim_end() }
  state = draft
  reply.render().trim_end()
}

fn carry_out(edit state: State, line: Str) -> Reply {
  match protocol.parse(line) {
    :query(query) => commands.answer(state, query)
    :command(command) => commands.run(edit state, command)
  }
}

// Sends lines that all have to be accepted.
pub fn send_all(edit state: State, script: Str) {
  for line in script.lines() {
    if protocol.is_comment(line) { continue }
    response = send(edit state, line)
    if response.starts_with("ERR") { panic("{line}: {response}") }
  }
}

// A company with no duties yet. A change from coat to gown takes 0:35, and one back takes 0:30.
// Nobody has timed the way to the balcony.
pub fn company_with(script: Str) -> State {
  var state = State.new()
  send_all(edit state, """
    PERFORMER ann
    PERFORMER bea
    PERFORMER cal
    PERFORMER sam
    PLACE left
    PLACE right
    PLACE balcony
    CROSSING left right 0:40
    COSTUME coat 0:10 0:05
    COSTUME gown 0:30 0:20
    SCENE ball The Ball
    """)
  send_all(edit state, script)
  state
}

// Reads a plan that's written as "duty=performer lift=base+flyer". The duties that it doesn't name
// are cast as in `plan`.
pub fn read_plan(text: Str, take plan: Plan = Plan {}) -> Plan {
  for word in text.words() {
    (duty, some(cast)) = word.cut('=') else panic("{word} has no cast")
    plan.casts[Name(duty)] = cast.split('+').map(name => Name(name))
  }

  plan
}

pub fn write_plan(plan: Plan) -> Text {
  plan.casts.map((duty, cast) => "{duty}={cast.join("+")}").join(" ")
}

pub const company: List<Name> = ["ann", "bea", "cal", "sam"]

pub fn pick(edit rng: random.Rng, words: Str) -> Text {
  options = words.words().list()
  options[rng.below(options.size)]
}

// A script of duties called d0, d1 and so on, which are close enough together to clash often.
pub fn random_duties(edit rng: random.Rng, count: Int) -> Text {
  var script = ""
  for number in 0..count {
    start = 5 * rng.below(5 * count)
    span = "{clock(start)}-{clock(start + 5 + 5 * rng.below(4))}"
    common = "d{number} ball {span} {pick(edit rng, "essential optional")}"
    var names = copy company
    rng.shuffle(edit names[..3])  // sam stays spare.
    part = random_part(edit rng, names[0])
    if rng.below(4) > 0 {
      script.add("LINE {common} {part}\n")
      for name in company {
        if rng.below(2) == 0 { script.add("KNOWS {name} DUTY d{number}\n") }
      }
    } else {
      script.add("LIFT {common} {part} {random_part(edit rng, names[1])}\n")
      for _ in 0..3 {
        script.add("CLEAR d{number} {names[0]} {names[1]}\n")
        rng.shuffle(edit names)
      }
    }
  }

  script + "KNOWS sam TRACK {pick(edit rng, "ann bea cal")}"
}

fn random_part(edit rng: random.Rng, track: Str) -> Text {
  places = "left left left left right right right right balcony"
  "{track} {pick(edit rng, "coat coat gown")} {pick(edit rng, places)} {pick(edit rng, places)}"
}

// A script of entrances and moments called d0, d1 and so on. The entrances make up two numbers, and
// most of the moments are inside one.
fn random_numbers(edit rng: random.Rng, count: Int) -> Text {
  var script = ""
  for number in 0..count {
    var names = copy company
    rng.shuffle(edit names[..3])  // sam stays spare.
    is_entrance = number < 2 or rng.below(5) < 2
    opening = if rng.below(4) == 0 { 60 } else { 0 }
    start = opening + 5 * rng.below(if is_entrance { 2 } else { 4 })
    end = if is_entrance { opening + 20 + 5 * rng.below(2) } else { start + 5 + 5 * rng.below(2) }
    common = "d{number} ball {clock(start)}-{clock(end)} {pick(edit rng, "essential optional")}"
    if not is_entrance and rng.below(3) == 0 {
      script.add("MOMENT LIFT {common} {names[0]} {names[1]}\n")
      for _ in 0..3 {
        script.add("CLEAR d{number} {names[0]} {names[1]}\n")
        rng.shuffle(edit names)
      }

      continue
    }

    script.add(
      if is_entrance {
        "{pick(edit rng, "ENTRANCE ENTRANCE ENTRANCE PROP")} {common} {random_part(edit rng, names[0])}\n"
      } else {
        "MOMENT LINE {common} {names[0]}\n"
      }
    )

    for name in company {
      if rng.below(2) == 0 { script.add("KNOWS {name} DUTY d{number}\n") }
    }
  }

  script + "KNOWS sam TRACK {pick(edit rng, "ann bea cal")}"
}

// A script with no moments, or one that's built around them.
pub fn random_show(edit rng: random.Rng, count: Int, has_moments: Bool) -> Text {
  if has_moments { random_numbers(edit rng, count) } else { random_duties(edit rng, count) }
}

// Three dancers who are on at once, and a swing. dev has nothing to do.
pub const trio = """
  PERFORMER ana
  PERFORMER bex
  PERFORMER cleo
  PERFORMER dev
  PERFORMER sam
  PLACE left
  COSTUME c 0:10 0:10
  SCENE s
  ENTRANCE ana-1 s 0:00-1:00 essential ana c left left
  ENTRANCE bex-1 s 0:00-1:00 optional bex c left left
  ENTRANCE cleo-1 s 0:00-1:00 essential cleo c left left
  KNOWS sam TRACK ana
  KNOWS sam TRACK bex
  KNOWS sam TRACK cleo
  KNOWS bex TRACK ana
  """
