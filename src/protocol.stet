// Parses a line into a request.
import ./book
import ./reply { Refusal }
import ./show { Name }

pub type Request = query(Query) | command(Command)

pub type Query = help | cast

pub type Command = | edit_book(book.Edit)

pub const usages: List<Text> = [
  "PERFORMER name",
  "CAST",
  "HELP",
]

pub fn parse(line: Str) -> Request {
  words = line.words().list()
  verb = (words.first() else "").upper_ascii()
  arguments = words[min(1, words.size)..]
  if parse_edit(verb, arguments) is some(change) { return :command(:edit_book(change)) }
  if parse_query(verb, arguments) is some(query) { return :query(query) }

  usage = usages.first_where(usage => usage.cut(' ').0 == verb)
    else fail Refusal(:usage, "that isn't a command, and HELP lists them")
  fail Refusal(:usage, usage)
}

fn parse_edit(verb: Str, arguments: [Str]) -> book.Edit? {
  match (verb, arguments) {
    ("PERFORMER", [name]) => :add_performer(parse_name(name))
    else => none
  }
}

fn parse_query(verb: Str, arguments: [Str]) -> Query? {
  match (verb, arguments) {
    ("HELP", []) => :help
    ("CAST", []) => :cast
    else => none
  }
}

fn parse_name(word: Str) -> Name {
  Name.of(word.lower_ascii())
    else fail Refusal(:usage, "a name is 1 to 32 letters from a to z, digits and hyphens")
}
