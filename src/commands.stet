// Carries out a captain's requests. Nothing here waits.
import ./protocol { Command, Query }
import ./reply { Reply }
import ./review
import ./state { State }
import ./views

// `state` is a draft, which is discarded if the command is refused.
pub fn run(edit state: State, command: Command) -> Reply {
  match command {
    :edit_book(change) => {
      state.edit_book(change)
      Reply {}
    }
    :begin_night(name) => {
      state.night.begin(name)
      Reply { summary: views.absences(state.night) }
    }
    :mark_out(performers) => {
      for performer in performers {
        state.book.check_performer(performer)
        state.night.mark_out(performer)
      }

      Reply { summary: views.absences(state.night) }
    }
    :mark_in(performers) => {
      for performer in performers {
        state.book.check_performer(performer)
        state.night.mark_in(performer)
      }

      Reply { summary: views.absences(state.night) }
    }
    :propose => {
      show = state.book.show()
      state.night.propose(show)
      review.overview(show, state.night)
    }
  }
}

pub fn answer(state: State, query: Query) -> Reply {
  match query {
    :help => Reply { lines: protocol.usages }
    :cast => views.cast(state.book.show())
    :track(performer) => {
      state.book.check_performer(performer)
      views.track(state.book.show(), performer)
    }
    :who(duty) => views.who(state.book.show(), state.book.duty(duty))
    :overview => review.overview(state.book.show(), state.night)
    :review(scene) => review.scene(state.book.show(), state.night, scene)
  }
}
