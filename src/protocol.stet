// Parses a line into a request.
import ./book
import ./reply { Refusal }
import ./show { Name }

pub type Request = query(Query) | command(Command)

pub type Query = help | cast

pub type Command = | edit_book(book.Edit)

pub const usages: List<Text> = [
  "PERFORMER name",
  "CAST",
  "HELP",
  "QUIT",
]

// Blank lines and comments get no reply, so a show can be kept in a file and sent as it is.
pub fn is_comment(line: [u8]) -> Bool { line.trim().is_empty() or line.trim().starts_with("#") }

pub fn is_quit(line: [u8]) -> Bool { line.trim().equals_no_case_ascii("QUIT") }

// Returns the token.
pub fn parse_login(line: [u8]) -> Text? {
  [verb, token] = (try line.utf8()).words().list() else return none
  if verb.equals_no_case_ascii("LOGIN") { token } else { none }
}

pub fn parse(line: [u8]) -> Request {
  text = line.utf8() else fail Refusal(:usage, "a line has to be UTF-8")
  words = text.words().list()
  verb = (words.first() else "").upper_ascii()
  arguments = words[min(1, words.size)..]
  if parse_edit(verb, arguments) is some(change) { return :command(:edit_book(change)) }
  if parse_query(verb, arguments) is some(query) { return :query(query) }

  usage = usages.first_where(usage => usage.cut(' ').0 == verb)
    else fail Refusal(:usage, "that isn't a command, and HELP lists them")
  fail Refusal(:usage, usage)
}

fn parse_edit(verb: Str, arguments: [Str]) -> book.Edit? {
  match (verb, arguments) {
    ("PERFORMER", [name]) => :add_performer(parse_name(name))
    else => none
  }
}

fn parse_query(verb: Str, arguments: [Str]) -> Query? {
  match (verb, arguments) {
    ("HELP", []) => :help
    ("CAST", []) => :cast
    else => none
  }
}

fn parse_name(word: Str) -> Name {
  Name.of(word.lower_ascii())
    else fail Refusal(:usage, "a name is 1 to 32 letters from a to z, digits and hyphens")
}
