// Handles one connection. A change is confirmed only once it's on disk.
import error
import net
import tasks
import server/listener
import server/rules
import server/saved_state
import ./commands
import ./protocol
import ./reply { Refusal, Reply }
import ./show { Name }
import ./sign_in
import ./state { State, database }

const max_line_size = 4_096
const time_to_sign_in = 60s
const time_once_signed_in = 24h  // A console stays open through a two-show day.

const not_for_performers: Text =
  Refusal(:denied, "a performer can only send SHEET or QUIT").render()

pub const options: listener.Options = listener.Options {
  request_read_timeout: time_once_signed_in,
  shutdown_timeout: 8s,
  files_per_connection: 0,
  limits: tasks.Limits { cpu: :per_slice(30s), memory: 256 << 20 },
}

pub fn handle_connection(edit connection: listener.Connection, tokens: sign_in.Tokens) {
  // Nothing is changed for a connection that hasn't signed in as a captain.
  claim before saved_state.Database.change { sign_in.identify returned :captain(_) }

  // No reply is held back while a later command waits for the disk.
  claim before saved_state.Database.change {
    after listener.Connection.send returned _ { listener.Connection.flush returned _ }
  }

  // A stranger is told only why they were refused, and a performer is sent only their own sheet.
  claim before listener.Connection.send(_, bytes) {
    sign_in.identify returned :captain(_)
      or (any sign_in.identify failed refusal { bytes == refusal.render().bytes })
      or any sign_in.identify returned :performer(name) { is_for_performer(bytes, name) }
  }

  claim never uses network.io except [
    sign_in.identify,
    listener.Connection.send,
    listener.Connection.flush,
    listener.Connection.fill_buffer,
    listener.Connection.read_line,
    listener.Connection.read_line_or,
  ]

  wait_for_first_request(edit connection)
  first_line = next_line(edit connection) else return

  // A stranger may be speaking another protocol, so their later lines mustn't be read as commands.
  caller = sign_in.identify(connection.socket, first_line, tokens) catch refusal {
    return connection.send(refusal.render())
  }

  connection.idle_timeout = time_once_signed_in
  match caller {
    :captain(name) => serve_captain(edit connection, name)
    :performer(name) => serve_performer(edit connection, name)
  }
}

// This leaves any comments unread. Reading one would restart a stranger's time to sign in, and
// stop a full listener from giving their place to someone else.
fn wait_for_first_request(edit connection: listener.Connection) {
  connection.mark_idle()
  connection.fill_buffer()

  // The listener's limit on a whole request can't differ between connections, so this has its own.
  tasks.limit_waits(time_to_sign_in, () => {
    while not protocol.has_request(connection.buffered().first_items(max_line_size)) {
      if connection.buffered_size() >= max_line_size { fail listener.EndReason.too_long }
      connection.fill_buffer()
    }
  })
}

spec fn is_for_performer(bytes: [u8], name: Name) -> Bool {
  bytes == not_for_performers.bytes
    or any render_sheet(_, whose) returned sheet { whose == name and bytes == sheet.bytes }
}

fn serve_captain(edit connection: listener.Connection, name: Str) {
  // After the greeting, a captain is sent only the answer to the line that was last carried out.
  claim before listener.Connection.send(_, bytes) {
    not listener.Connection.send called or (last respond returned reply and bytes == reply.bytes)
  }

  connection.send("OK captain {name}\n")
  while next_line(edit connection) is some(line) {
    connection.flush()
    connection.send(respond(line))
  }
}

// Sends a performer their sheet, and again whenever it changes or they ask.
fn serve_performer(edit connection: listener.Connection, name: Name) {
  var last_sent: Text? = none
  loop {
    sheet = render_sheet(database.state(), name)
    if last_sent != sheet { connection.send(sheet) }
    last_sent = sheet

    news = database.watch(state => render_sheet(state, name) != sheet) catch failure {
      Log.line("can't watch a sheet: {failure}")
      fail listener.EndReason.aborted
    }

    // A sheet can be long, so other lines are answered without rendering it again.
    while not news.is_due() {
      connection.mark_idle()
      line = connection.read_line_or(max_line_size, news.key, () => news.is_due()) else break
      if protocol.is_quit(line) { return }
      if protocol.asks_for_own_sheet(line) {
        last_sent = none
        break
      }

      if not protocol.is_comment(line) { connection.send(not_for_performers) }
    }
  }
}

fn render_sheet(state: State, name: Name) -> Text {
  commands.answer(state, :sheet(name)).render() catch refusal { refusal.render() }
}

// What a performer is sent doesn't depend on anyone else's sheet or absence, on the proposal, or on
// anything in the book except that it lists them.
pub proof fn sheet_shows_nothing_else(one: State, other: State, name: Name) {
  require one.night.name == other.night.name and one.night.edition == other.night.edition
  require one.book.has_performer(name) == other.book.has_performer(name)
  require one.night.absent.has(name) == other.night.absent.has(name)
  require one.night.sheets.row(name) == other.night.sheets.row(name)

  claim render_sheet(one, name) == render_sheet(other, name)
}

// Returns the next line that asks for something, or none if the client quits.
fn next_line(edit connection: listener.Connection) -> List<u8>? {
  loop {
    connection.mark_idle()
    line = connection.read_line(max_line_size)
    if protocol.is_quit(line) { return none }
    if not protocol.is_comment(line) { return line }
  }
}

fn respond(line: [u8]) -> Text {
  // A line saves only the command that it spells, and only once.
  claim before save(command) {
    not save called and any protocol.parse(parsed) returned :command(asked) {
      parsed == line and identical(asked, command)
    }
  }

  // A command is answered with ERR unless it has been saved.
  claim result.starts_with("ERR ") or protocol.parse returned :query(_) or save returned _

  carry_out(protocol.parse(line)).render() catch e {
    match e {
      Refusal(refusal) => refusal.render()
      error.Error(failure) => report_unsaved(failure)
    }
  }
}

fn carry_out(request: protocol.Request) -> Reply {
  match request {
    :query(query) => commands.answer(database.state(), query)
    :command(command) => save(command)
  }
}

fn save(command: protocol.Command) -> Reply {
  claim saved_state.Database.change.calls.size <= 1
  claim if succeeds { saved_state.Database.change returned _ }

  database.change(rules.no_caller(), (state, _) => {
    // What's saved is just what the command makes of the state, so its claims cover every save.
    claim before commands.run(given, asked) {
      identical(given, old state) and identical(asked, command)
    }

    claim if succeeds {
      any commands.run(left, _) returned _ { identical(left, state) }
    }

    commands.run(edit state, command)
  })
}

fn report_unsaved(failure: error.Error) -> Text {
  Log.line("can't save a change: {failure}")
  outcome = if failure.had_no_effect() { "wasn't saved" } else { "may not have been saved" }
  "ERR down that {outcome}\n"
}

pub fn send_goodbye(socket: net.Conn, reason: listener.EndReason) {
  match reason {
    :full => _ = Net.write(socket, "ERR down the server is full\n")
    :too_long => _ = Net.write(socket, "ERR usage that line is too long\n")
    :draining | :idle | :stopped(_) | :closed | :aborted => {}
  }
}
