// The show book, which holds what stays the same from night to night. Every name that it refers to
// has been declared.
import server/store
import ./reply { Refusal }
import ./show { Costume, Duty, Name, Performer, Scene, Seconds, Show, Span }

const max_pairs_per_lift = 100

data Place {}
data Crossing { takes: Seconds }

pub type Book {
  performers: store.Table<Name, Performer> = store.Table(max_rows: 100),
  places: store.Table<Name, Place> = store.Table(max_rows: 50),
  crossings: store.Table<(Name, Name), Crossing> = store.Table(),
  costumes: store.Table<Name, Costume> = store.Table(max_rows: 1_000),
  scenes: store.Table<Name, Scene> = store.Table(max_rows: 200),
  duties: store.Table<Name, Duty> = store.Table(max_rows: 2_000),
}

pub Book is store.Tables

pub fn Book.new() -> Book { Book {} }

// Each duty is filed under its own name, so a plan or a ruling that names it means no other.
pub spec fn Book.is_valid(self) -> Bool {
  every name: Name {
    if @duties.row(name) is some(duty) { duty.name == name }
  }
}

pub fn Book.show(self) -> Show {
  claim result.is_in_running_order()
  claim if @is_valid() { result.has_distinct_duties() }

  // Plans are checked against all that the book holds, and nothing else.
  claim is_permutation(result.duties, @duties.entries().map(entry => entry.1))
  claim every name: Name {
    identical(result.performers.get(name), @performers.row(name))
  }

  claim every name: Name { result.costumes.get(name) == @costumes.row(name) }
  claim every ends: (Name, Name) { result.crossings.get(ends) == @crossings.row(ends)?.takes }

  prove if @is_valid() {
    every entry in @duties.entries() { entry.1.name == entry.0 }
  }

  duties = @duties.all().values().sorted_by(duty => (duty.span.start, duty.is_moment()))
  Show {
    performers: @performers.all().to_map(),
    costumes: @costumes.all().to_map(),
    crossings: Map.of(@crossings.all().to_list(), ((ends, crossing)) => (ends, crossing.takes)),
    scenes: @scenes.all().to_map(),
    duties,
  }
}

pub fn Book.duty(self, name: Name) -> Duty {
  @duties.get(name) else fail reply.missing("duty", name)
}

pub spec fn Book.has_optional(self, name: Name) -> Bool {
  @duties.row(name)?.need is some(:optional)
}

pub spec fn Book.has_performer(self, name: Name) -> Bool { @performers.row(name) is not none }

pub fn Book.check_performer(self, name: Name) { check_declared(@performers, "performer", name) }

spec fn Book.is_cleared(self, lift: Name, pair: (Name, Name)) -> Bool {
  @duties.row(lift) is some(duty) and duty.cleared.has(pair)
}

spec fn Book.clears_no_more_than(self, other: Book) -> Bool {
  every lift: Name {
    every pair: (Name, Name) {
      if @is_cleared(lift, pair) { other.is_cleared(lift, pair) }
    }
  }
}

pub type Material = track(Name) | duty(Name)

pub type Edit =
  | add_performer(Name)
  | add_place(Name)
  | set_crossing(from: Name, to: Name, takes: Seconds)
  | set_costume(Name, Costume)
  | set_scene(Name, Scene)
  | add_duty(Duty)
  | retime(duty: Name, span: Span)
  | drop_duty(Name)
  | drop_performer(Name)
  | replace(leaver: Name, newcomer: Name)
  | learn(performer: Name, material: Material)
  | forget(performer: Name, material: Material)
  | clear(lift: Name, base: Name, flyer: Name)
  | unclear(lift: Name, base: Name, flyer: Name)

// A pair is cleared only by an edit that names them and that lift, and only until it's withdrawn.
pub spec fn Book.clears_only_as_told(self, before: Book, change: Edit) -> Bool {
  every name: Name {
    every pair: (Name, Name) {
      if @is_cleared(name, pair) {
        match change {
          :clear(lift, base, flyer) if lift == name and (base, flyer) == pair => true
          :unclear(lift, base, flyer) if lift == name and (base, flyer) == pair => false
          :add_duty(duty) if duty.name == name => duty.cleared.has(pair)
          else => before.is_cleared(name, pair)
        }
      }
    }
  }
}

pub fn Book.apply(edit self, change: Edit) {
  claim if succeeds and (old self).is_valid() { @is_valid() }
  claim if succeeds and (old self).is_valid() { @clears_only_as_told(old self, change) }

  match change {
    :add_performer(name) => add(edit @performers, "performer", name, Performer {})
    :add_place(name) => add(edit @places, "place", name, Place {})
    :set_crossing(from, to, takes) => @set_crossing(from, to, takes)
    :set_costume(name, costume) => set(edit @costumes, "costume", name, costume)
    :set_scene(name, scene) => set(edit @scenes, "scene", name, scene)
    :add_duty(duty) => @add_duty(duty)
    :retime(name, span) => @save_duty(Duty { ..@duty(name), span })
    :drop_duty(name) => {
      check_declared(@duties, "duty", name)
      @duties.remove(name)
    }
    :drop_performer(name) => @drop_performer(name)
    :replace(leaver, newcomer) => @replace(leaver, newcomer)
    :learn(performer, material) => @learn(performer, material)
    :forget(performer, material) => @forget(performer, material)
    :clear(lift, base, flyer) => @clear(lift, base, flyer)
    :unclear(lift, base, flyer) => @unclear(lift, base, flyer)
  }
}

fn Book.set_crossing(edit self, from: Name, to: Name, takes: Seconds) {
  for place in [from, to] { check_declared(@places, "place", place) }
  if from == to {
    fail Refusal(:usage, "a crossing joins two different places")
  }

  @crossings.put((from, to), Crossing { takes })
  @crossings.put((to, from), Crossing { takes })
}

fn Book.add_duty(edit self, duty: Duty) {
  check_declared(@scenes, "scene", duty.scene)
  for position, performer in duty.usual_cast {
    @check_performer(performer)
    if duty.is_moment() { continue }
    staging = duty.stagings[position]
    check_declared(@costumes, "costume", staging.costume)
    for place in [staging.from, staging.to] { check_declared(@places, "place", place) }
  }

  if duty.usual_cast is [base, flyer] { check_pair(base, flyer) }
  add(edit @duties, "duty", duty.name, duty)
}

// Removes every mention, so that a newcomer with the same name inherits no clearances.
fn Book.drop_performer(edit self, name: Name) {
  spec was = old self
  claim if succeeds and was.is_valid() { @is_valid() and @clears_no_more_than(was) }
  claim if was.is_valid() and was.has_performer(name) and was.has_no_track(name) { succeeds }
  claim if succeeds and was.is_valid() { @drops_from_duties(was, name) }
  claim if succeeds { @drops_from_company(was, name) }

  @check_performer(name)
  duties = @duties.all().values()
  prove if was.is_valid() {
    every duty in duties { identical(was.duties.row(duty.name), some(duty)) }
  }

  for at, duty in duties {
    invariant if was.is_valid() { @is_valid() and @clears_no_more_than(was) }
    invariant if was.is_valid() { @has_duties_of(was) }
    invariant if was.is_valid() {
      every i in 0..at {
        @duties.row(duties[i].name) is some(row) and is_without(row, duties[i], name)
      }
    }

    if duty.usual_cast.has(name) {
      fail Refusal(:exists, "{name} still has a track, which includes {duty.name}")
    }

    var edited = duty
    edited.known_by.swap_remove(name)
    edited.cleared.retain(((base, flyer)) => base != name and flyer != name)
    prove is_without(edited, duty, name)
    @save_duty(edited)
  }

  @performers.remove(name)
  others = @performers.all().keys()
  for at, other in others {
    invariant every key: Name {
      @has_performer(key) == (key != name and was.has_performer(key))
    }

    invariant every key: Name {
      every track: Name {
        if key != name {
          @knows(key, track)
            == (was.knows(key, track) and not (track == name and others[..at].has(key)))
        }
      }
    }

    _ = @performers.update(other, performer => { performer.tracks.swap_remove(name) })
  }
}

// The newcomer takes only the leaver's track. Nobody has cleared them for a lift or seen them cover
// anyone, so the leaver's clearances and covers are dropped with the leaver.
fn Book.replace(edit self, leaver: Name, newcomer: Name) {
  spec was = old self
  claim if was.is_valid() {
    succeeds == (was.has_performer(leaver) and not was.has_performer(newcomer))
  }

  claim if succeeds and was.is_valid() { @is_valid() and @clears_no_more_than(was) }
  claim if succeeds and was.is_valid() { @hands_over(was, leaver, newcomer) }
  claim if succeeds and was.is_valid() { @replaces_harmlessly(was, leaver, newcomer) }

  @check_performer(leaver)
  check_unused(@performers, "performer", newcomer)
  @move_duties(leaver, newcomer)
  @teach_covers(leaver, newcomer)
  @drop_performer(leaver)
  @performers.put(newcomer, Performer {})  // The leaver has made room.
}

fn Book.move_duties(edit self, leaver: Name, newcomer: Name) {
  spec was = old self
  claim if was.is_valid() {
    @is_valid() and @has_duties_of(was) and every name: Name {
      if was.duties.row(name) is some(duty) {
        @duties.row(name) is some(row) and is_moved(row, duty, leaver, newcomer)
      }
    }
  }

  duties = @duties.all().values()
  for at, duty in duties {
    invariant if was.is_valid() {
      @is_valid() and @has_duties_of(was) and every i, each_duty in duties {
        @duties.row(each_duty.name) is some(row)
          and (is_moved(row, each_duty, leaver, newcomer)
            or (i >= at and identical(row, each_duty)))
      }
    }

    if not duty.usual_cast.has(leaver) { continue }
    usual_cast = duty.usual_cast.map(name => if name == leaver { newcomer } else { name })
    @save_duty(Duty { ..duty, usual_cast })
  }
}

fn Book.teach_covers(edit self, leaver: Name, newcomer: Name) {
  spec was = old self
  claim every name: Name { @has_performer(name) == was.has_performer(name) }
  claim every name: Name {
    every track: Name {
      @knows(name, track)
        == (was.knows(name, track) or (track == newcomer and was.knows(name, leaver)))
    }
  }

  names = @performers.all().keys()
  for at, cover in names {
    invariant every name: Name { @has_performer(name) == was.has_performer(name) }
    invariant every name: Name {
      every track: Name {
        @knows(name, track)
          == (was.knows(name, track)
            or (track == newcomer and was.knows(name, leaver) and names[..at].has(name)))
      }
    }

    _ = @performers.update(cover, performer => {
      if performer.tracks.has(leaver) { performer.tracks.add(newcomer) }
    })
  }
}

fn Book.learn(edit self, performer: Name, material: Material) {
  match material {
    :track(track) => {
      @check_performer(track)
      @performer_to_edit(performer).tracks.add(track)
    }
    :duty(name) => {
      @check_performer(performer)
      var duty = @duty(name)
      if duty.kind is :lift {
        fail Refusal(:usage, "{name} is a lift, so CLEAR a pair for it")
      }

      duty.known_by.add(performer)
      @save_duty(duty)
    }
  }
}

fn Book.forget(edit self, performer: Name, material: Material) {
  match material {
    :track(track) => if not @performer_to_edit(performer).tracks.swap_remove(track) {
      fail Refusal(:missing, "{performer} isn't down as knowing {track}'s track")
    }
    :duty(name) => {
      var duty = @duty(name)
      if not duty.known_by.swap_remove(performer) {
        fail Refusal(:missing, "{performer} isn't down as knowing {name} by itself")
      }

      @save_duty(duty)
    }
  }
}

fn Book.clear(edit self, name: Name, base: Name, flyer: Name) {
  for performer in [base, flyer] { @check_performer(performer) }
  check_pair(base, flyer)
  var lift = @duty(name)
  if lift.kind is not :lift { fail Refusal(:usage, "{name} isn't a lift") }
  if lift.cleared.size >= max_pairs_per_lift and not lift.cleared.has((base, flyer)) {
    fail Refusal(:full, "there's no room for another pair in {name}")
  }

  lift.cleared.add((base, flyer))
  @save_duty(lift)
}

fn Book.unclear(edit self, name: Name, base: Name, flyer: Name) {
  var lift = @duty(name)
  if not lift.cleared.swap_remove((base, flyer)) {
    fail Refusal(:missing, "{base} isn't cleared to lift {flyer} in {name}")
  }

  @save_duty(lift)
}

fn Book.performer_to_edit(edit self, name: Name) -> edit Performer fails Refusal {
  edit performer = @performers.get_to_edit(name) else fail reply.missing("performer", name)
  performer
}

fn Book.save_duty(edit self, take duty: Duty) { @duties.put(duty.name, duty) }

fn check_pair(base: Name, flyer: Name) {
  if base == flyer {
    fail Refusal(:usage, "a lift takes two different performers")
  }
}

fn check_declared<Row: Copy + Owned>(rows: store.Table<Name, Row>, noun: Str, name: Name) {
  if not rows.has(name) { fail reply.missing(noun, name) }
}

fn check_unused<Row: Copy + Owned>(rows: store.Table<Name, Row>, noun: Str, name: Name) {
  if rows.has(name) {
    fail Refusal(:exists, "there's already a {noun} called {name}")
  }
}

fn add<Row: Copy + Owned>(edit rows: store.Table<Name, Row>, noun: Str, name: Name, take row: Row) {
  check_unused(rows, noun, name)
  set(edit rows, noun, name, row)
}

fn set<Row: Copy + Owned>(edit rows: store.Table<Name, Row>, noun: Str, name: Name, take row: Row) {
  if rows.size() >= rows.max_rows and not rows.has(name) {
    fail Refusal(:full, "there's no room for another {noun}")
  }

  rows.put(name, row)
}

// ## What a performer's leaving does to the book

spec fn Book.knows(self, performer: Name, track: Name) -> Bool {
  @performers.row(performer) is some(row) and row.tracks.has(track)
}

pub spec fn Book.is_in_track(self, duty: Name, performer: Name) -> Bool {
  @duties.row(duty) is some(row) and row.usual_cast.has(performer)
}

spec fn Book.has_no_track(self, performer: Name) -> Bool {
  every duty: Name { not @is_in_track(duty, performer) }
}

spec fn Book.has_duties_of(self, other: Book) -> Bool {
  every name: Name {
    (@duties.row(name) is none) == (other.duties.row(name) is none)
  }
}

spec fn Book.mentions(self, name: Name) -> Bool {
  @has_performer(name)
    or (any other: Name { @knows(other, name) })
    or any key: Name { @duties.row(key) is some(duty) and is_named_in(duty, name) }
}

spec fn is_named_in(duty: Duty, name: Name) -> Bool {
  duty.usual_cast.has(name) or duty.known_by.has(name) or any pair: (Name, Name) {
    duty.cleared.has(pair) and (pair.0 == name or pair.1 == name)
  }
}

// Replacing someone must never lose a duty, alter a third person's track, or leave the leaver's
// name behind.
pub spec fn Book.replaces_harmlessly(self, before: Book, leaver: Name, newcomer: Name) -> Bool {
  @has_duties_of(before) and not @mentions(leaver) and every duty: Name {
    every other: Name {
      if other != leaver and other != newcomer {
        @is_in_track(duty, other) == before.is_in_track(duty, other)
      }
    }
  }
}

// The newcomer has the leaver's parts as they were written, and everyone else knows what they knew.
pub spec fn Book.hands_over(self, before: Book, leaver: Name, newcomer: Name) -> Bool {
  has_duties = every name: Name {
    if before.duties.row(name) is some(was) {
      @duties.row(name) is some(duty)
        and is_recast(duty, was, leaver, newcomer)
        and is_known_as_before(duty, was, leaver)
    }
  }

  has_company = every name: Name {
    @has_performer(name) == (name == newcomer or (name != leaver and before.has_performer(name)))
  }

  has_covers = every name: Name {
    every track: Name {
      knew = before.knows(name, track) or (track == newcomer and before.knows(name, leaver))
      @knows(name, track) == (knew and name != leaver and track != leaver)
    }
  }

  has_duties and has_company and has_covers
}

spec fn is_written_as_before(duty: Duty, was: Duty) -> Bool {
  (duty.name, duty.scene, duty.kind, duty.span, duty.need, duty.stagings, duty.note)
    == (was.name, was.scene, was.kind, was.span, was.need, was.stagings, was.note)
}

spec fn is_recast(duty: Duty, was: Duty, leaver: Name, newcomer: Name) -> Bool {
  is_written_as_before(duty, was)
    and duty.usual_cast.size == was.usual_cast.size
    and every part, name in was.usual_cast {
      duty.usual_cast[part] == if name == leaver { newcomer } else { name }
    }
}

// Only what the leaver knew, or was cleared for, is gone.
spec fn is_known_as_before(duty: Duty, was: Duty, leaver: Name) -> Bool {
  (every name: Name {
    duty.known_by.has(name) == (was.known_by.has(name) and name != leaver)
  })
    and every pair: (Name, Name) {
      duty.cleared.has(pair) == (was.cleared.has(pair) and pair.0 != leaver and pair.1 != leaver)
    }
}

spec fn is_moved(duty: Duty, was: Duty, leaver: Name, newcomer: Name) -> Bool {
  is_recast(duty, was, leaver, newcomer)
    and identical(duty.known_by, was.known_by)
    and identical(duty.cleared, was.cleared)
}

spec fn is_without(duty: Duty, was: Duty, leaver: Name) -> Bool {
  is_written_as_before(duty, was)
    and duty.usual_cast == was.usual_cast
    and is_known_as_before(duty, was, leaver)
}

spec fn Book.drops_from_duties(self, before: Book, leaver: Name) -> Bool {
  @has_duties_of(before) and every name: Name {
    if before.duties.row(name) is some(was) {
      @duties.row(name) is some(duty) and is_without(duty, was, leaver)
    }
  }
}

spec fn Book.drops_from_company(self, before: Book, leaver: Name) -> Bool {
  every name: Name {
    @has_performer(name) == (before.has_performer(name) and name != leaver) and every track: Name {
      @knows(name, track) == (before.knows(name, track) and name != leaver and track != leaver)
    }
  }
}
