// Handles one connection. A change is confirmed only once it's on disk.
import error
import net
import tasks
import server/auth_throttle
import server/config
import server/listener
import server/rules
import ./commands
import ./protocol
import ./reply { Refusal, Reply }
import ./state { database }

const max_line_size = 4_096

pub const options: listener.Options = listener.Options {
  request_read_timeout: 60s,
  shutdown_timeout: 8s,
  files_per_connection: 0,
  limits: tasks.Limits { cpu: :per_slice(30s), memory: 256 << 20 },
}

pub fn handle_connection(edit connection: listener.Connection, captains: config.Tokens) {
  first_line = next_line(edit connection) else return

  // A stranger may be speaking another protocol, so their later lines mustn't be read as commands.
  name = sign_in(connection.socket, first_line, captains) catch refusal {
    return connection.send(refusal.render())
  }

  connection.idle_timeout = 12h  // A console stays open through a two-show day.
  connection.send("OK captain {name}\n")
  while next_line(edit connection) is some(line) { connection.send(respond(line)) }
}

// Returns the next line that asks for something, or none if the client quits.
fn next_line(edit connection: listener.Connection) -> List<u8>? {
  loop {
    connection.mark_idle()
    line = connection.read_line(max_line_size)
    if protocol.is_quit(line) { return none }
    if not protocol.is_comment(line) { return line }
  }
}

fn sign_in(socket: net.Conn, line: [u8], captains: config.Tokens) -> Text {
  token = protocol.parse_login(line) else fail Refusal(:denied, "begin with LOGIN token")
  match auth_throttle.verify_token_text(socket, token, captains) {
    :valid(name) => name
    :invalid => fail Refusal(:denied, "that token is wrong")
    :try_later => fail Refusal(:denied, "there have been too many wrong tokens, so try later")
  }
}

fn respond(line: [u8]) -> Text {
  carry_out(protocol.parse(line)).render() catch e {
    match e {
      Refusal(refusal) => refusal.render()
      error.Error(failure) => report_unsaved(failure)
    }
  }
}

fn carry_out(request: protocol.Request) -> Reply {
  match request {
    :query(query) => commands.answer(database.state(), query)
    :command(command) =>
      database.change(rules.no_caller(), (state, _) => commands.run(edit state, command))
  }
}

fn report_unsaved(failure: error.Error) -> Text {
  Log.line("can't save a change: {failure}")
  outcome = if failure.had_no_effect() { "wasn't saved" } else { "may not have been saved" }
  "ERR down that {outcome}\n"
}

pub fn send_goodbye(socket: net.Conn, reason: listener.EndReason) {
  match reason {
    :full => _ = Net.write(socket, "ERR down the server is full\n")
    :too_long => _ = Net.write(socket, "ERR usage that line is too long\n")
    :draining | :idle | :stopped(_) | :closed | :aborted => {}
  }
}
