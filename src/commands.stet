// Carries out a captain's requests. Nothing here waits.
import ./night { Night }
import ./protocol { Command, Query }
import ./reply { Refusal, Reply }
import ./review
import ./safety
import ./show { Duty, Name, Show }
import ./state { State }
import ./views

// `state` is a draft, which is discarded if the command is refused.
pub fn run(edit state: State, command: Command) -> Reply {
  claim if succeeds and (old state).is_valid() { state.is_valid() }

  // Only PUBLISH lifts a hold, or alters a sheet that the cast are following.
  claim if succeeds and state.night.is_live() and command is not :publish(_) {
    (old state).night.is_live() and identical(state.night.sheets, (old state).night.sheets)
  }

  // PUBLISH is accepted just when it names a proposal that's up to date and settled.
  claim if command is :publish(number) {
    succeeds == (old state).night.is_ready((old state).book.show(), number)
  }

  claim before safety.reject { not (command is :publish(_) and (old state).is_valid()) }
  claim if command is :propose { succeeds and state.night.is_proposal_current }

  match command {
    :edit_book(change) => {
      state.edit_book(change)
      Reply {}
    }
    :begin_night(name) => {
      state.night.begin(name)
      Reply { summary: views.absences(state.night) }
    }
    :mark_out(performers) => {
      for performer in performers {
        state.book.check_performer(performer)
        state.night.mark_out(performer)
      }

      Reply { summary: views.absences(state.night) }
    }
    :mark_in(performers) => {
      show = state.book.show()
      for performer in performers {
        state.book.check_performer(performer)
        state.night.mark_in(show, performer)
      }

      Reply { summary: views.absences(state.night) }
    }
    :propose => {
      show = state.book.show()
      state.night.propose(show)
      review.overview(show, state.night)
    }
    :give(name, cast) =>
      rule_on(edit state, name, (night, show, duty) => night.give(show, duty, cast))
    :cut(name) => rule_on(edit state, name, (night, show, duty) => night.cut(show, duty))
    :undo(name) => rule_on(edit state, name, (night, show, _) => night.undo(show, name))
    :publish(number) => {
      state.night.publish(state.book.show(), number)
      Reply { summary: views.publication(state.night) }
    }
  }
}

fn rule_on(
  edit state: State,
  name: Name,
  decide: fn(edit Night, Show, Duty) fails Refusal,
) -> Reply {
  duty = state.book.duty(name)
  state.night.check_proposal_is_current()
  show = state.book.show()
  before = state.night.split.plan
  decide(edit state.night, show, duty)
  review.consequences(show, state.night, before, name)
}

pub fn answer(state: State, query: Query) -> Reply {
  match query {
    :help => Reply { lines: protocol.usages }
    :cast => views.cast(state.book.show())
    :track(performer) => {
      state.book.check_performer(performer)
      views.track(state.book.show(), performer)
    }
    :who(duty) => review.candidates(state.book.show(), state.night, duty)
    :overview => review.overview(state.book.show(), state.night)
    :review(scene) => review.scene(state.book.show(), state.night, scene)
    :sheet(performer) => {
      state.book.check_performer(performer)
      views.sheet(state.night, performer)
    }
    :status => views.status(state.night)
  }
}
