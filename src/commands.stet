// Carries out a captain's requests. Nothing here waits.
import ./night { Edition, Night }
import ./protocol { Command, Query }
import ./reply { Refusal, Reply }
import ./review
import ./safety
import ./show { Duty, Name, Show }
import ./state { State }
import ./views

// `state` is a draft, which is discarded if the command is refused.
pub fn run(edit state: State, command: Command) -> Reply {
  spec was = old state

  // ## Safety

  // A current proposal, and sheets that aren't on hold, are safe for today's book and absences.
  claim if succeeds and was.is_valid() { state.is_valid() }

  // ## The book

  // Only an edit changes the book, and it clears or unclears a pair just as it says.
  claim if succeeds and was.book.is_valid() {
    match command {
      :edit_book(change) => state.book.clears_only_as_told(was.book, change)
      else => identical(state.book, was.book)
    }
  }

  // REPLACE is accepted just for a member of the company and a new name, who gets the track.
  claim if command is :edit_book(:replace(leaver, newcomer)) and was.book.is_valid() {
    succeeds == (was.book.has_performer(leaver) and not was.book.has_performer(newcomer))
      and if succeeds {
        state.book.replaces_as_told(was.book, leaver, newcomer)
          and state.book.replaces_harmlessly(was.book, leaver, newcomer)
      }
  }

  // ## Absences

  // A performer is out from their OUT until their IN, the next night or their leaving the company.
  claim every name: Name {
    if succeeds {
      state.night.absent.has(name) == match command {
        :mark_out(names) if names.has(name) => true
        :mark_in(names) if names.has(name) => false
        :begin_night(_) => false
        :edit_book(:drop_performer(dropped)) if dropped == name => false
        :edit_book(:replace(leaver, _)) if leaver == name => false
        else => was.night.absent.has(name)
      }
    }
  }

  // IN withdraws the rulings on the tracks of those who were out. If there were any, it withdraws
  // the forced cuts that then have their cast too. It changes no other ruling.
  claim if succeeds and command is :mark_in(_) and was.book.is_valid() {
    state.night.follows_returns(was.night, was.book.show())
  }

  // ## Proposals

  // PROPOSE is never refused.
  claim if command is :propose { succeeds and state.night.is_proposal_current }

  // A number never stands for two plans, so PUBLISH names the one that was reviewed.
  claim if succeeds {
    state.night.proposal_number > was.night.proposal_number
      or (state.night.proposal_number == was.night.proposal_number
        and if state.night.is_proposal_current {
          was.night.is_proposal_current and identical(state.night.split, was.night.split)
        })
  }

  // With nobody out and no rulings, a usual show that's safe is proposed as it's written.
  claim if succeeds and was.book.is_valid() and state.night.is_ordinary(was.book.show()) {
    state.night.proposal_number == was.night.proposal_number
      or was.book.show().is_usual(state.night.split.plan)
  }

  // ## Cuts

  // CUT is accepted just for an optional duty, while the proposal is up to date.
  claim if command is :cut(name) and was.book.is_valid() {
    succeeds == (was.night.is_proposal_current and was.book.has_optional(name))
      and if succeeds { state.night.is_cut(name) }
  }

  // Only a CUT of a duty marks it as cut, and the mark doesn't outlast the night or the duty.
  claim every duty: Name {
    if succeeds and was.book.is_valid() and state.night.is_cut(duty) {
      command == :cut(duty)
        or (was.night.is_cut(duty)
          and state.night.name == was.night.name
          and command is not :begin_night(_)
          and not (command is :edit_book(:drop_duty(dropped)) and dropped == duty))
    }
  }

  // A cut is forced just if its duty was open when it was approved, and never changes its kind.
  claim every duty: Name {
    if succeeds and was.book.is_valid() and state.night.is_cut(duty) {
      is_forced = state.night.is_forced(duty)
      if was.night.is_cut(duty) {
        is_forced == was.night.is_forced(duty)
      } else {
        is_forced == (was.night.split.plan.casts.get(duty) else []).is_empty()
      }
    }
  }

  // ## Trying a cast

  // A GIVE of a duty with no ruling keeps the proposal that it replaces, until the next command.
  claim if succeeds and was.book.is_valid() {
    if command is :give(duty, _) and not was.night.rulings.has(duty) {
      state.night.trial is some(kept)
        and kept.duty == duty
        and identical(kept.before, was.night.split)
    } else {
      state.night.trial is none
    }
  }

  // Its UNDO then goes back to that, unless the usual show is called for.
  claim if succeeds and was.book.is_valid() and was.night.trial is some(kept) {
    if command == :undo(kept.duty) {
      identical(state.night.split, kept.before) or state.night.is_ordinary(was.book.show())
    }
  }

  // ## Publishing

  // PUBLISH is accepted just when it names a proposal that's up to date and settled.
  claim if command is :publish(number) { succeeds == was.night.is_ready(was.book.show(), number) }

  // Nor does the safety check ever stop it.
  claim before safety.reject { not (command is :publish(_) and was.is_valid()) }

  // It puts the sheets of that very proposal in force.
  claim if succeeds and command is :publish(number) and was.book.is_valid() {
    state.night.edition == Edition { number, is_on_hold: false }
      and state.night.has_sheets_of(was.book.show(), was.night.split.plan)
  }

  // Only PUBLISH lifts a hold, or alters a sheet that the cast are following.
  claim if succeeds and state.night.is_live() and command is not :publish(_) {
    was.night.is_live() and identical(state.night.sheets, was.night.sheets)
  }

  // ## Running it

  // Every command ends the trial before it, and only a GIVE can begin one.
  trial = if command is :give(duty, _) { state.night.trial_of(duty) } else { none }
  reply = carry_out(edit state, command)
  state.night.trial = trial
  reply
}

fn carry_out(edit state: State, command: Command) -> Reply {
  match command {
    :edit_book(change) => {
      state.edit_book(change)
      Reply {}
    }
    :begin_night(name) => {
      state.night.begin(name)
      Reply { summary: views.absences(state.night) }
    }
    :mark_out(performers) => {
      for performer in performers {
        state.book.check_performer(performer)
        state.night.mark_out(performer)
      }

      Reply { summary: views.absences(state.night) }
    }
    :mark_in(performers) => {
      for performer in performers { state.book.check_performer(performer) }
      state.night.mark_in(state.book.show(), performers)
      Reply { summary: views.absences(state.night) }
    }
    :propose => {
      show = state.book.show()
      state.night.propose(show)
      review.overview(show, state.night)
    }
    :give(name, cast) =>
      rule_on(edit state, name, (night, show, duty) => night.give(show, duty, cast))
    :cut(name) => rule_on(edit state, name, (night, show, duty) => night.cut(show, duty))
    :undo(name) => rule_on(edit state, name, (night, show, _) => night.undo(show, name))
    :publish(number) => {
      state.night.publish(state.book.show(), number)
      Reply { summary: views.publication(state.night) }
    }
  }
}

fn rule_on(
  edit state: State,
  name: Name,
  decide: fn(edit Night, Show, Duty) fails Refusal,
) -> Reply {
  duty = state.book.duty(name)
  state.night.check_proposal_is_current()
  show = state.book.show()
  before = state.night.split.plan
  decide(edit state.night, show, duty)
  review.consequences(show, state.night, before, name)
}

pub fn answer(state: State, query: Query) -> Reply {
  match query {
    :help => Reply { lines: protocol.usages }
    :cast => views.cast(state.book.show())
    :track(performer) => {
      state.book.check_performer(performer)
      views.track(state.book.show(), performer)
    }
    :who(duty) => review.candidates(state.book.show(), state.night, duty)
    :overview => review.overview(state.book.show(), state.night)
    :review(scene) => review.scene(state.book.show(), state.night, scene)
    :sheet(performer) => {
      state.book.check_performer(performer)
      views.sheet(state.night, performer)
    }
    :status => views.status(state.night)
  }
}
