// The show book, which holds what stays the same from night to night. Every name that it refers to
// has been declared.
import server/store
import ./reply { Refusal }
import ./show { Costume, Duty, Name, Performer, Scene, Seconds, Show }

data Place {}
data Crossing { takes: Seconds }

pub type Book {
  performers: store.Table<Name, Performer> = store.Table(max_rows: 100),
  places: store.Table<Name, Place> = store.Table(max_rows: 50),
  crossings: store.Table<(Name, Name), Crossing> = store.Table(),
  costumes: store.Table<Name, Costume> = store.Table(max_rows: 1_000),
  scenes: store.Table<Name, Scene> = store.Table(max_rows: 200),
  duties: store.Table<Name, Duty> = store.Table(max_rows: 2_000),
}

pub Book is store.Tables

pub fn Book.new() -> Book { Book {} }

pub fn Book.show(self) -> Show {
  Show {
    performers: @performers.all().to_map(),
    costumes: @costumes.all().to_map(),
    crossings: Map.of(@crossings.all().to_list(), ((ends, crossing)) => (ends, crossing.takes)),
    scenes: @scenes.all().to_map(),
    duties: @duties.all().values().sorted_by(duty => duty.span.start),
  }
}

pub fn Book.check_performer(self, name: Name) { check_declared(@performers, "performer", name) }

pub type Edit =
  | add_performer(Name)
  | add_place(Name)
  | set_crossing(from: Name, to: Name, takes: Seconds)
  | set_costume(Name, Costume)
  | set_scene(Name, Scene)
  | add_duty(Duty)

pub fn Book.apply(edit self, change: Edit) {
  match change {
    :add_performer(name) => add(edit @performers, "performer", name, Performer {})
    :add_place(name) => add(edit @places, "place", name, Place {})
    :set_crossing(from, to, takes) => @set_crossing(from, to, takes)
    :set_costume(name, costume) => set(edit @costumes, "costume", name, costume)
    :set_scene(name, scene) => set(edit @scenes, "scene", name, scene)
    :add_duty(duty) => @add_duty(duty)
  }
}

fn Book.set_crossing(edit self, from: Name, to: Name, takes: Seconds) {
  for place in [from, to] { check_declared(@places, "place", place) }
  if from == to {
    fail Refusal(:usage, "a crossing joins two different places")
  }

  @crossings.put((from, to), Crossing { takes })
  @crossings.put((to, from), Crossing { takes })
}

fn Book.add_duty(edit self, duty: Duty) {
  check_declared(@scenes, "scene", duty.scene)
  for part in duty.parts {
    @check_performer(part.track)
    check_declared(@costumes, "costume", part.costume)
    for place in [part.from, part.to] { check_declared(@places, "place", place) }
  }

  if duty.parts is [base, flyer] { check_pair(base.track, flyer.track) }
  add(edit @duties, "duty", duty.name, duty)
}

fn check_pair(base: Name, flyer: Name) {
  if base == flyer {
    fail Refusal(:usage, "a lift takes two different performers")
  }
}

fn check_declared<Row: Copy + Owned>(rows: store.Table<Name, Row>, noun: Str, name: Name) {
  if not rows.has(name) { fail reply.missing(noun, name) }
}

fn add<Row: Copy + Owned>(edit rows: store.Table<Name, Row>, noun: Str, name: Name, take row: Row) {
  if rows.has(name) {
    fail Refusal(:exists, "there's already a {noun} called {name}")
  }

  set(edit rows, noun, name, row)
}

fn set<Row: Copy + Owned>(edit rows: store.Table<Name, Row>, noun: Str, name: Name, take row: Row) {
  if rows.size() >= rows.max_rows and not rows.has(name) {
    fail Refusal(:full, "there's no room for another {noun}")
  }

  rows.put(name, row)
}
