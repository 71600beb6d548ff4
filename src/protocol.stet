// Parses a line into a request.
import ./book
import ./reply { Refusal }
import ./show { Costume, Duty, Kind, Name, Need, Note, Scene, Seconds, Span, Staging }

pub type Request = query(Query) | command(Command)

pub type Query =
  | help
  | cast
  | track(Name)
  | who(duty: Name)
  | overview
  | review(scene: Name)
  | sheet(Name)
  | status

pub type Command =
  | edit_book(book.Edit)
  | begin_night(Name)
  | mark_out(List<Name>)
  | mark_in(List<Name>)
  | propose
  | give(duty: Name, cast: List<Name>)
  | cut(duty: Name)
  | undo(duty: Name)
  | publish(proposal: Int)

const duty_usage = "name scene m:ss-m:ss essential|optional"

pub const usages: List<Text> = [
  "PERFORMER name",
  "PLACE name",
  "CROSSING place place m:ss",
  "COSTUME name m:ss-to-put-on m:ss-to-take-off",
  "SCENE name [title]",
  "ENTRANCE {duty_usage} performer costume from to [note]",
  "LINE {duty_usage} performer costume from to [note]",
  "PROP {duty_usage} performer costume from to [note]",
  "LIFT {duty_usage} base costume from to flyer costume from to [note]",
  "MOMENT LINE {duty_usage} performer [note]",
  "MOMENT PROP {duty_usage} performer [note]",
  "MOMENT LIFT {duty_usage} base flyer [note]",
  "RETIME duty m:ss-m:ss",
  "DROP DUTY|PERFORMER name",
  "REPLACE leaver newcomer",
  "KNOWS performer TRACK|DUTY name",
  "FORGETS performer TRACK|DUTY name",
  "CLEAR lift base flyer",
  "UNCLEAR lift base flyer",
  "CAST",
  "TRACK performer",
  "WHO duty",
  "NIGHT name",
  "OUT performer...",
  "IN performer...",
  "PROPOSE",
  "REVIEW [scene]",
  "GIVE duty performer, or GIVE lift base flyer",
  "CUT duty",
  "UNDO duty",
  "PUBLISH proposal-number",
  "SHEET performer",
  "STATUS",
  "HELP",
  "QUIT",
]

// Blank lines and comments get no reply, so a show can be kept in a file and sent as it is.
pub fn is_comment(line: [u8]) -> Bool { line.trim().is_empty() or line.trim().starts_with("#") }

// Whether the input has a whole line that isn't a comment.
pub fn has_request(input: [u8]) -> Bool {
  (whole_lines, some(_)) = input.cut_last('\n') else return false
  whole_lines.split('\n').any(line => not is_comment(line))
}

pub fn is_quit(line: [u8]) -> Bool { line.trim().equals_no_case_ascii("QUIT") }

pub fn asks_for_own_sheet(line: [u8]) -> Bool { line.trim().equals_no_case_ascii("SHEET") }

// Returns the token.
pub fn parse_login(line: [u8]) -> Text? {
  [verb, token] = (try line.utf8()).words().list() else return none
  if verb.equals_no_case_ascii("LOGIN") { token } else { none }
}

pub fn parse(line: [u8]) -> Request {
  // Only the words "CUT duty" approve a cut.
  claim if succeeds and result is :command(:cut(duty)) {
    line.word_list() is [verb, name] and verb.upper_ascii() == "CUT" and name.lower_ascii() == duty
  }

  // A new lift has nobody cleared for it, not even its usual pair.
  claim if succeeds and result is :command(:edit_book(:add_duty(duty))) { duty.cleared.is_empty() }

  text = line.utf8() else fail Refusal(:usage, "a line has to be UTF-8")
  words = text.words().list()
  verb = (words.first() else "").upper_ascii()
  arguments = words[min(1, words.size)..]
  if parse_edit(verb, arguments) is some(change) { return :command(:edit_book(change)) }
  if parse_command(verb, arguments) is some(command) { return :command(command) }
  if parse_query(verb, arguments) is some(query) { return :query(query) }

  forms = usages.filter(usage => usage.cut(' ').0 == verb)
  if forms.is_empty() {
    fail Refusal(:usage, "that isn't a command, and HELP lists them")
  }

  fail Refusal(:usage, forms.join(", or "))
}

fn parse_edit(verb: Str, arguments: [Str]) -> book.Edit? {
  match (verb, arguments) {
    ("PERFORMER", [name]) => :add_performer(parse_name(name))
    ("PLACE", [name]) => :add_place(parse_name(name))
    ("CROSSING", [from, to, takes]) =>
      :set_crossing(parse_name(from), parse_name(to), parse_time(takes))
    ("COSTUME", [name, on, off]) => :set_costume(parse_name(name), Costume {
      to_put_on: parse_time(on),
      to_take_off: parse_time(off),
    })
    ("SCENE", [name, ..]) =>
      :set_scene(parse_name(name), Scene { title: parse_note(arguments[1..]) })
    ("RETIME", [duty, span]) => :retime(parse_name(duty), parse_span(span))
    ("DROP", [kind, name]) if kind.upper_ascii() == "DUTY" => :drop_duty(parse_name(name))
    ("DROP", [kind, name]) if kind.upper_ascii() == "PERFORMER" => :drop_performer(parse_name(name))
    ("REPLACE", [leaver, newcomer]) => :replace(parse_name(leaver), parse_name(newcomer))
    ("KNOWS", [performer, kind, name]) =>
      :learn(parse_name(performer), try parse_material(kind, name))
    ("FORGETS", [performer, kind, name]) =>
      :forget(parse_name(performer), try parse_material(kind, name))
    ("CLEAR", [lift, base, flyer]) => :clear(parse_name(lift), parse_name(base), parse_name(flyer))
    ("UNCLEAR", [lift, base, flyer]) =>
      :unclear(parse_name(lift), parse_name(base), parse_name(flyer))
    ("MOMENT", [kind, ..]) => :add_duty(try parse_duty(kind, arguments[1..], is_moment: true))
    else => :add_duty(try parse_duty(verb, arguments, is_moment: false))
  }
}

fn parse_material(kind: Str, name: Str) -> book.Material? {
  match kind.upper_ascii() {
    "TRACK" => :track(parse_name(name))
    "DUTY" => :duty(parse_name(name))
    else => none
  }
}

// A duty has four words of its own, then its parts, and then its note. A part is a performer and
// their staging, which a moment leaves out.
fn parse_duty(kind_name: Str, words: [Str], is_moment: Bool) -> Duty? {
  kind = try Kind.from_name(kind_name.lower_ascii())
  if is_moment and kind is :entrance { return none }
  part_size = if is_moment { 1 } else { 4 }
  note_at = 4 + if kind is :lift { 2 * part_size } else { part_size }
  if words.size < note_at { return none }
  parts = words[4..note_at]
  Duty {
    name: parse_name(words[0]),
    scene: parse_name(words[1]),
    kind,
    span: parse_span(words[2]),
    need: parse_need(words[3]),
    usual_cast: parts.chunks(part_size).map(part => parse_name(part[0])),
    stagings: if is_moment { [] } else { parts.chunks(4).map(part => parse_staging(part[1..])) },
    note: parse_note(words[note_at..]),
  }
}

fn parse_staging(words: [Str]) -> Staging {
  names = parse_names(words)
  Staging { costume: names[0], from: names[1], to: names[2] }
}

fn parse_command(verb: Str, arguments: [Str]) -> Command? {
  match (verb, arguments) {
    ("NIGHT", [name]) => :begin_night(parse_name(name))
    ("OUT", [_, ..]) => :mark_out(parse_names(arguments))
    ("IN", [_, ..]) => :mark_in(parse_names(arguments))
    ("PROPOSE", []) => :propose
    ("GIVE", [duty, _] | [duty, _, _]) => :give(parse_name(duty), parse_names(arguments[1..]))
    ("CUT", [duty]) => :cut(parse_name(duty))
    ("UNDO", [duty]) => :undo(parse_name(duty))
    ("PUBLISH", [number]) => :publish(try number.parse_digits(10))
    else => none
  }
}

fn parse_query(verb: Str, arguments: [Str]) -> Query? {
  match (verb, arguments) {
    ("HELP", []) => :help
    ("CAST", []) => :cast
    ("TRACK", [name]) => :track(parse_name(name))
    ("WHO", [name]) => :who(parse_name(name))
    ("REVIEW", []) => :overview
    ("REVIEW", [scene]) => :review(parse_name(scene))
    ("SHEET", [name]) => :sheet(parse_name(name))
    ("STATUS", []) => :status
    else => none
  }
}

fn parse_name(word: Str) -> Name {
  Name.of(word.lower_ascii())
    else fail Refusal(:usage, "a name is 1 to 32 letters from a to z, digits and hyphens")
}

fn parse_names(words: [Str]) -> List<Name> { words.map(word => parse_name(word)) }

fn parse_note(words: [Str]) -> Note {
  Note.of(words.join(" "))
    else fail Refusal(:usage, "a note or a title is at most 500 bytes, with no control characters")
}

fn parse_need(word: Str) -> Need {
  Need.from_name(word.lower_ascii()) else fail Refusal(:usage, "a duty is essential or optional")
}

fn parse_span(word: Str) -> Span {
  (first, some(second)) =
    word.cut('-') else fail Refusal(:usage, "a duty's times look like 1:05-2:30")
  start = parse_time(first)
  end = parse_time(second)
  if end <= start { fail Refusal(:usage, "a duty has to end after it starts") }
  Span { start, end }
}

fn parse_time(word: Str) -> Seconds {
  to_seconds(word) else fail Refusal(:usage, "a time is minutes and seconds, from 0:00 to 1440:00")
}

fn to_seconds(word: Str) -> Seconds? {
  (before, some(after)) = word.cut(':') else return none
  minutes = try u16.of(try before.parse_digits(10))
  seconds = try after.parse_digits(10)
  if after.size != 2 or seconds >= 60 { return none }
  Seconds.of(Int(minutes) * 60 + seconds)
}

test "a time that's printed reads back the same" (seconds: Seconds) {
  expect to_seconds(show.clock(seconds)) == seconds
}
