// Drives the commands as a captain's connection does, but with no network or disk.
import ./commands
import ./protocol
import ./reply { Reply }
import ./show { Name, Plan }
import ./state { State }

pub fn send(edit state: State, line: Str) -> Text {
  var draft = copy state
  reply = carry_out(edit draft, line) catch refusal { return refusal.render().trim_end() }
  state = draft
  reply.render().trim_end()
}

fn carry_out(edit state: State, line: Str) -> Reply {
  match protocol.parse(line) {
    :query(query) => commands.answer(state, query)
    :command(command) => commands.run(edit state, command)
  }
}

// Sends lines that all have to be accepted.
pub fn send_all(edit state: State, script: Str) {
  for line in script.lines() {
    if protocol.is_comment(line) { continue }
    response = send(edit state, line)
    if response.starts_with("ERR") { panic("{line}: {response}") }
  }
}

// A company with no duties yet. A change from coat to gown takes 0:35, and one back takes 0:30.
// Nobody has timed the way to the balcony.
pub fn company_with(script: Str) -> State {
  var state = State.new()
  send_all(edit state, """
    PERFORMER ann
    PERFORMER bea
    PERFORMER cal
    PERFORMER sam
    PLACE left
    PLACE right
    PLACE balcony
    CROSSING left right 0:40
    COSTUME coat 0:10 0:05
    COSTUME gown 0:30 0:20
    SCENE ball The Ball
    """)
  send_all(edit state, script)
  state
}

// Reads a plan that's written as "duty=performer lift=base+flyer". The duties that it doesn't name
// are cast as in `plan`.
pub fn read_plan(text: Str, take plan: Plan = Plan {}) -> Plan {
  for word in text.words() {
    (duty, some(cast)) = word.cut('=') else panic("{word} has no cast")
    plan.casts[Name(duty)] = cast.split('+').map(name => Name(name))
  }

  plan
}

pub fn write_plan(plan: Plan) -> Text {
  plan.casts.map((duty, cast) => "{duty}={cast.join("+")}").join(" ")
}

pub const company: List<Name> = ["ann", "bea", "cal", "sam"]

// Three dancers who are on at once, and a swing. dev has nothing to do.
pub const trio = """
  PERFORMER ana
  PERFORMER bex
  PERFORMER cleo
  PERFORMER dev
  PERFORMER sam
  PLACE left
  COSTUME c 0:10 0:10
  SCENE s
  ENTRANCE ana-1 s 0:00-1:00 essential ana c left left
  ENTRANCE bex-1 s 0:00-1:00 optional bex c left left
  ENTRANCE cleo-1 s 0:00-1:00 essential cleo c left left
  KNOWS sam TRACK ana
  KNOWS sam TRACK bex
  KNOWS sam TRACK cleo
  KNOWS bex TRACK ana
  """
