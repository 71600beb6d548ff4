// What the console answers. A reply ends at its first line that isn't indented.

pub data Reply { lines: List<Text> = [], summary: Text = "" }

pub fn Reply.render(self) -> Text {
  status = if @summary.is_empty() { "OK\n" } else { "OK {@summary}\n" }
  @lines.map(line => "  {line}\n").join("") + status
}

pub type Code =
  | usage       // The line isn't a command, or one of its words is malformed.
  | denied      // The client hasn't signed in as someone who may do that.
  | missing     // Nothing has that name.
  | exists      // The name is taken.
  | stale       // The proposal is out of date.
  | unsafe      // That cast can't do the duty.
  | essential   // An essential duty would be lost.
  | unapproved  // A cut hasn't been approved.
  | full        // A limit on the size of the show has been reached.

// A refused command changes nothing.
pub data Refusal { code: Code, detail: Text }

pub fn Refusal.new(code: Code, detail: Str) -> Refusal { Refusal { code, detail } }

pub fn Refusal.render(self) -> Text { "ERR {@code.name} {@detail}\n" }

pub fn missing(noun: Str, name: Str) -> Refusal {
  Refusal(:missing, "there's no {noun} called {name}")
}
