// Handles one connection. A change is confirmed only once it's on disk.
import error
import net
import tasks
import server/listener
import server/rules
import ./commands
import ./protocol
import ./reply { Refusal, Reply }
import ./state { database }

const max_line_size = 4_096

pub const options: listener.Options = listener.Options {
  request_read_timeout: 60s,
  shutdown_timeout: 8s,
  files_per_connection: 0,
  limits: tasks.Limits { cpu: :per_slice(30s), memory: 256 << 20 },
}

pub fn handle_connection(edit connection: listener.Connection) {
  loop {
    connection.mark_idle()
    line = connection.read_line(max_line_size)
    response = respond(line).render() catch e {
      match e {
        Refusal(refusal) => refusal.render()
        error.Error(failure) => report_unsaved(failure)
      }
    }

    connection.send(response)
  }
}

fn respond(line: [u8]) -> Reply {
  text = line.utf8() else fail Refusal(:usage, "a line has to be UTF-8")
  match protocol.parse(text) {
    :query(query) => commands.answer(database.state(), query)
    :command(command) =>
      database.change(rules.no_caller(), (state, _) => commands.run(edit state, command))
  }
}

fn report_unsaved(failure: error.Error) -> Text {
  Log.line("can't save a change: {failure}")
  outcome = if failure.had_no_effect() { "wasn't saved" } else { "may not have been saved" }
  "ERR down that {outcome}\n"
}

pub fn send_goodbye(socket: net.Conn, reason: listener.EndReason) {
  match reason {
    :full => _ = Net.write(socket, "ERR down the server is full\n")
    :too_long => _ = Net.write(socket, "ERR usage that line is too long\n")
    :draining | :idle | :stopped(_) | :closed | :aborted => {}
  }
}
