// The show book, which holds what stays the same from night to night. Every name that it refers to
// has been declared.
part leaving

import server/store
import ./reply { Refusal }
import ./show { Costume, Duty, Name, Performer, Scene, Seconds, Show, Span }

const max_pairs_per_lift = 100

data Place {}
data Crossing { takes: Seconds }

pub type Book {
  performers: store.Table<Name, Performer> = store.Table(max_rows: 100),
  places: store.Table<Name, Place> = store.Table(max_rows: 50),
  crossings: store.Table<(Name, Name), Crossing> = store.Table(),
  costumes: store.Table<Name, Costume> = store.Table(max_rows: 1_000),
  scenes: store.Table<Name, Scene> = store.Table(max_rows: 200),
  duties: store.Table<Name, Duty> = store.Table(max_rows: 2_000),
}

pub Book is store.Tables

pub fn Book.new() -> Book { Book {} }

// Each duty is filed under its own name, so a plan or a ruling that names it means no other.
pub spec fn Book.is_valid(self) -> Bool {
  every name: Name {
    if @duties.row(name) is some(duty) { duty.name == name }
  }
}

pub fn Book.show(self) -> Show {
  claim result.is_in_running_order()
  claim if @is_valid() { result.has_distinct_duties() }

  // Plans are checked against all that the book holds, and nothing else.
  claim is_permutation(result.duties, @duties.entries().map(entry => entry.1))
  claim every name: Name {
    identical(result.performers.get(name), @performers.row(name))
  }

  claim every name: Name { result.costumes.get(name) == @costumes.row(name) }
  claim every ends: (Name, Name) { result.crossings.get(ends) == @crossings.row(ends)?.takes }

  prove if @is_valid() {
    every entry in @duties.entries() { entry.1.name == entry.0 }
  }

  duties = @duties.all().values().sorted_by(duty => (duty.span.start, duty.is_moment()))
  Show {
    performers: @performers.all().to_map(),
    costumes: @costumes.all().to_map(),
    crossings: Map.of(@crossings.all().to_list(), ((ends, crossing)) => (ends, crossing.takes)),
    scenes: @scenes.all().to_map(),
    duties,
  }
}

pub fn Book.duty(self, name: Name) -> Duty {
  @duties.get(name) else fail reply.missing("duty", name)
}

pub spec fn Book.has_optional(self, name: Name) -> Bool {
  @duties.row(name)?.need is some(:optional)
}

pub spec fn Book.has_performer(self, name: Name) -> Bool { @performers.row(name) is not none }

pub fn Book.check_performer(self, name: Name) { check_declared(@performers, "performer", name) }

spec fn Book.is_cleared(self, lift: Name, pair: (Name, Name)) -> Bool {
  @duties.row(lift) is some(duty) and duty.cleared.has(pair)
}

spec fn Book.clears_no_more_than(self, other: Book) -> Bool {
  every lift: Name {
    every pair: (Name, Name) {
      if @is_cleared(lift, pair) { other.is_cleared(lift, pair) }
    }
  }
}

pub type Material = track(Name) | duty(Name)

pub type Edit =
  | add_performer(Name)
  | add_place(Name)
  | set_crossing(from: Name, to: Name, takes: Seconds)
  | set_costume(Name, Costume)
  | set_scene(Name, Scene)
  | add_duty(Duty)
  | retime(duty: Name, span: Span)
  | drop_duty(Name)
  | drop_performer(Name)
  | replace(leaver: Name, newcomer: Name)
  | learn(performer: Name, material: Material)
  | forget(performer: Name, material: Material)
  | clear(lift: Name, base: Name, flyer: Name)
  | unclear(lift: Name, base: Name, flyer: Name)

// A pair is cleared only by an edit that names them and that lift, and only until it's withdrawn.
pub spec fn Book.clears_only_as_told(self, before: Book, change: Edit) -> Bool {
  every name: Name {
    every pair: (Name, Name) {
      if @is_cleared(name, pair) {
        match change {
          :clear(lift, base, flyer) if lift == name and (base, flyer) == pair => true
          :unclear(lift, base, flyer) if lift == name and (base, flyer) == pair => false
          :add_duty(duty) if duty.name == name => duty.cleared.has(pair)
          else => before.is_cleared(name, pair)
        }
      }
    }
  }
}

pub fn Book.apply(edit self, change: Edit) {
  claim if succeeds and (old self).is_valid() { @is_valid() }
  claim if succeeds and (old self).is_valid() { @clears_only_as_told(old self, change) }

  match change {
    :add_performer(name) => add(edit @performers, "performer", name, Performer {})
    :add_place(name) => add(edit @places, "place", name, Place {})
    :set_crossing(from, to, takes) => @set_crossing(from, to, takes)
    :set_costume(name, costume) => set(edit @costumes, "costume", name, costume)
    :set_scene(name, scene) => set(edit @scenes, "scene", name, scene)
    :add_duty(duty) => @add_duty(duty)
    :retime(name, span) => @save_duty(Duty { ..@duty(name), span })
    :drop_duty(name) => {
      check_declared(@duties, "duty", name)
      @duties.remove(name)
    }
    :drop_performer(name) => @drop_performer(name)
    :replace(leaver, newcomer) => @replace(leaver, newcomer)
    :learn(performer, material) => @learn(performer, material)
    :forget(performer, material) => @forget(performer, material)
    :clear(lift, base, flyer) => @clear(lift, base, flyer)
    :unclear(lift, base, flyer) => @unclear(lift, base, flyer)
  }
}

fn Book.set_crossing(edit self, from: Name, to: Name, takes: Seconds) {
  for place in [from, to] { check_declared(@places, "place", place) }
  if from == to {
    fail Refusal(:usage, "a crossing joins two different places")
  }

  @crossings.put((from, to), Crossing { takes })
  @crossings.put((to, from), Crossing { takes })
}

fn Book.add_duty(edit self, duty: Duty) {
  check_declared(@scenes, "scene", duty.scene)
  for position, performer in duty.usual_cast {
    @check_performer(performer)
    if duty.is_moment() { continue }
    staging = duty.stagings[position]
    check_declared(@costumes, "costume", staging.costume)
    for place in [staging.from, staging.to] { check_declared(@places, "place", place) }
  }

  if duty.usual_cast is [base, flyer] { check_pair(base, flyer) }
  add(edit @duties, "duty", duty.name, duty)
}

fn Book.learn(edit self, performer: Name, material: Material) {
  match material {
    :track(track) => {
      @check_performer(track)
      @performer_to_edit(performer).tracks.add(track)
    }
    :duty(name) => {
      @check_performer(performer)
      var duty = @duty(name)
      if duty.kind is :lift {
        fail Refusal(:usage, "{name} is a lift, so CLEAR a pair for it")
      }

      duty.known_by.add(performer)
      @save_duty(duty)
    }
  }
}

fn Book.forget(edit self, performer: Name, material: Material) {
  match material {
    :track(track) => if not @performer_to_edit(performer).tracks.swap_remove(track) {
      fail Refusal(:missing, "{performer} isn't down as knowing {track}'s track")
    }
    :duty(name) => {
      var duty = @duty(name)
      if not duty.known_by.swap_remove(performer) {
        fail Refusal(:missing, "{performer} isn't down as knowing {name} by itself")
      }

      @save_duty(duty)
    }
  }
}

fn Book.clear(edit self, name: Name, base: Name, flyer: Name) {
  for performer in [base, flyer] { @check_performer(performer) }
  check_pair(base, flyer)
  var lift = @duty(name)
  if lift.kind is not :lift { fail Refusal(:usage, "{name} isn't a lift") }
  if lift.cleared.size >= max_pairs_per_lift and not lift.cleared.has((base, flyer)) {
    fail Refusal(:full, "there's no room for another pair in {name}")
  }

  lift.cleared.add((base, flyer))
  @save_duty(lift)
}

fn Book.unclear(edit self, name: Name, base: Name, flyer: Name) {
  var lift = @duty(name)
  if not lift.cleared.swap_remove((base, flyer)) {
    fail Refusal(:missing, "{base} isn't cleared to lift {flyer} in {name}")
  }

  @save_duty(lift)
}

fn Book.performer_to_edit(edit self, name: Name) -> edit Performer fails Refusal {
  edit performer = @performers.get_to_edit(name) else fail reply.missing("performer", name)
  performer
}

fn Book.save_duty(edit self, take duty: Duty) { @duties.put(duty.name, duty) }

fn check_pair(base: Name, flyer: Name) {
  if base == flyer {
    fail Refusal(:usage, "a lift takes two different performers")
  }
}

fn check_declared<Row: Copy + Owned>(rows: store.Table<Name, Row>, noun: Str, name: Name) {
  if not rows.has(name) { fail reply.missing(noun, name) }
}

fn check_unused<Row: Copy + Owned>(rows: store.Table<Name, Row>, noun: Str, name: Name) {
  if rows.has(name) {
    fail Refusal(:exists, "there's already a {noun} called {name}")
  }
}

fn add<Row: Copy + Owned>(edit rows: store.Table<Name, Row>, noun: Str, name: Name, take row: Row) {
  check_unused(rows, noun, name)
  set(edit rows, noun, name, row)
}

fn set<Row: Copy + Owned>(edit rows: store.Table<Name, Row>, noun: Str, name: Name, take row: Row) {
  if rows.size() >= rows.max_rows and not rows.has(name) {
    fail Refusal(:full, "there's no room for another {noun}")
  }

  rows.put(name, row)
}
