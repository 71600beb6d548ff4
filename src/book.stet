// The show book, which holds what stays the same from night to night.
import server/store
import ./reply { Refusal }
import ./show { Name }

const max_performers = 100

// `tracks` names the others whose whole tracks this performer knows.
pub data Performer { tracks: Set<Name> = Set() }

pub type Book {
  pub readonly performers: store.Table<Name, Performer> = store.Table(max_rows: max_performers),
}

pub Book is store.Tables

pub fn Book.new() -> Book { Book {} }

pub type Edit = | add_performer(Name)

pub fn Book.apply(edit self, change: Edit) {
  match change {
    :add_performer(name) => add(edit @performers, "performer", name, Performer {})
  }
}

fn add<Row: Copy + Owned>(edit rows: store.Table<Name, Row>, noun: Str, name: Name, take row: Row) {
  if rows.has(name) {
    fail Refusal(:exists, "there's already a {noun} called {name}")
  }

  if rows.size() >= rows.max_rows { fail Refusal(:full, "there's no room for another {noun}") }
  rows.insert(name, row)
}
