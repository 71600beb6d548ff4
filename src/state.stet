// Everything that's saved.
import server/saved_state
import server/store
import ./book { Book }
import ./night { Night }
import ./show { Name }

pub type State { pub readonly book: Book = Book.new(), pub night: Night = Night.new() }
pub State is store.Tables

pub State is saved_state.Stored {
  fn rules(before: State, after: State, edit _tx: saved_state.Tx) {
    proved require if before.book.is_valid() { after.book.is_valid() }

    // Any change to the book or the absences withdraws the proposal and puts the sheets on hold.
    proved require if after.night.is_proposal_current or after.night.is_live() {
      identical(after.book, before.book) and after.night.absent == before.night.absent
    }
  }
}

// Every command is proved to keep this true, and nothing tests it as the server runs. It can't be
// one of the rules above, which may only call code that's proved to return.
pub spec fn State.is_valid(self) -> Bool {
  @book.is_valid() and if @book.show() returns show { @night.is_valid(show) }
}

pub proof fn new_state_is_valid() { claim State {}.is_valid() }

pub const database = saved_state.Database<State>.new()

pub fn State.new() -> State { State {} }

// This is the only way to edit the book, so no proposal outlives the facts that it was made from.
pub fn State.edit_book(edit self, change: book.Edit) {
  // REPLACE withdraws the rulings on the track and whatever the leaver was given, and no others.
  claim if succeeds and change is :replace(leaver, _) and (old @book).is_valid() {
    every duty: Name {
      ruling = (old @night).rulings.get(duty)
      lapses =
        (old @book).is_in_track(duty, leaver) or (ruling is some(:give(cast)) and cast.has(leaver))
      @night.rulings.get(duty) == if lapses { none } else { ruling }
    }
  }

  if change is :replace(leaver, _) { @night.forget_track(@book.show(), leaver) }
  @book.apply(change)
  if change is :drop_duty(name) { @night.forget_duty(name) }
  if change is :drop_performer(name) | :replace(name, _) { @night.forget_performer(name) }
  @night.note_change()
}
