// split-tracks --listen HOST:PORT
//
// A dance captain's console, which divides absent performers' duties among the rest of the cast.
// README.md lists the commands and the settings.
import cli
import net
import system
import tasks
import server/listener
import server/saved_state
import ./sign_in
import ./state { database }
import ./talk

// What's saved changes only in response to a line from a connection.
claim never uses talk.respond except [talk.handle_connection]
claim never uses talk.save except [talk.respond]

claim never uses saved_state.Store except [
  talk.save,
  saved_state.Database.state,
  saved_state.Database.watch,
  saved_state.Database.attend,  // the store's own upkeep
]

data Options is cli.Cli {
  listen: net.Address,  // where consoles connect
}

fn serve(address: net.Address, tokens: sign_in.Tokens) {
  has_listened = listener.serve(
    address.host,
    address.port,
    talk.options,
    port => Console.line("listening on {address.line_with_port(port)}"),
    connection => talk.handle_connection(edit connection, tokens),
    talk.send_goodbye,
  )
  if not has_listened { tasks.quit(1) }
}

fn main() {
  system.private_file_modes()
  options = cli.read<Options>("split-tracks")
  tokens = sign_in.read_tokens()
  with saved_state.Store = database.open() {
    database.upkeep().run(() => serve(options.listen, tokens))
  }
}
