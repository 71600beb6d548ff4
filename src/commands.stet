// Carries out a captain's requests. Nothing here waits.
import ./protocol { Command, Query }
import ./reply { Reply }
import ./state { State }
import ./views

// `state` is a draft, which is discarded if the command is refused.
pub fn run(edit state: State, command: Command) -> Reply {
  match command {
    :edit_book(change) => {
      state.edit_book(change)
      Reply {}
    }
  }
}

pub fn answer(state: State, query: Query) -> Reply {
  match query {
    :help => Reply { lines: protocol.usages }
    :cast => views.cast(state.book.show())
    :track(performer) => {
      state.book.check_performer(performer)
      views.track(state.book.show(), performer)
    }
    :who(duty) => views.who(state.book.show(), state.book.duty(duty))
  }
}
