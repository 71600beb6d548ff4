// What a performer's leaving does to the book, whether they're dropped or replaced. Each step is
// followed by the terms that its claims use.
part of book

// ## Dropping a performer

// Removes every mention, so that a newcomer with the same name inherits no clearances.
fn Book.drop_performer(edit self, name: Name) {
  spec was = old self
  claim if succeeds and was.is_valid() { @is_valid() and @clears_no_more_than(was) }
  claim if was.is_valid() and was.has_performer(name) and was.has_no_track(name) { succeeds }
  claim if succeeds and was.is_valid() { @drops_from_duties(was, name) }
  claim if succeeds { @drops_from_company(was, name) }

  @check_performer(name)
  @drop_from_duties(name)
  @drop_from_company(name)
}

fn Book.drop_from_duties(edit self, name: Name) {
  spec was = old self
  claim if succeeds and was.is_valid() { @is_valid() and @clears_no_more_than(was) }
  claim if was.is_valid() and was.has_no_track(name) { succeeds }
  claim if succeeds and was.is_valid() { @drops_from_duties(was, name) }

  duties = @duties.all().values()
  prove if was.is_valid() {
    every duty in duties { identical(was.duties.row(duty.name), some(duty)) }
  }

  for at, duty in duties {
    invariant if was.is_valid() { @is_valid() and @clears_no_more_than(was) }
    invariant if was.is_valid() { @has_duties_of(was) }
    invariant if was.is_valid() {
      every i in 0..at {
        @duties.row(duties[i].name) is some(row) and only_loses_cover(row, duties[i], name)
      }
    }

    if duty.usual_cast.has(name) {
      fail Refusal(:exists, "{name} still has a track, which includes {duty.name}")
    }

    var edited = duty
    edited.known_by.swap_remove(name)
    edited.cleared.retain(((base, flyer)) => base != name and flyer != name)
    prove only_loses_cover(edited, duty, name)
    @save_duty(edited)
  }
}

spec fn Book.drops_from_duties(self, before: Book, leaver: Name) -> Bool {
  @has_duties_of(before) and every name: Name {
    if before.duties.row(name) is some(was) {
      @duties.row(name) is some(duty) and only_loses_cover(duty, was, leaver)
    }
  }
}

spec fn only_loses_cover(duty: Duty, was: Duty, leaver: Name) -> Bool {
  has_same_details(duty, was)
    and duty.usual_cast == was.usual_cast
    and has_covers_except(duty, was, leaver)
}

fn Book.drop_from_company(edit self, name: Name) {
  spec was = old self
  claim @drops_from_company(was, name)

  @performers.remove(name)
  others = @performers.all().keys()
  for at, other in others {
    invariant every key: Name {
      @has_performer(key) == (key != name and was.has_performer(key))
    }

    invariant every key: Name {
      every track: Name {
        if key != name {
          @knows(key, track)
            == (was.knows(key, track) and not (track == name and others[..at].has(key)))
        }
      }
    }

    _ = @performers.update(other, performer => { performer.tracks.swap_remove(name) })
  }
}

spec fn Book.drops_from_company(self, before: Book, leaver: Name) -> Bool {
  every name: Name {
    @has_performer(name) == (before.has_performer(name) and name != leaver) and every track: Name {
      @knows(name, track) == (before.knows(name, track) and name != leaver and track != leaver)
    }
  }
}

// ## Replacing a performer

// The newcomer takes only the leaver's track. Nobody has cleared them for a lift or seen them cover
// anyone, so the leaver's clearances and covers are dropped with the leaver.
fn Book.replace(edit self, leaver: Name, newcomer: Name) {
  spec was = old self
  claim if was.is_valid() {
    succeeds == (was.has_performer(leaver) and not was.has_performer(newcomer))
  }

  claim if succeeds and was.is_valid() { @is_valid() and @clears_no_more_than(was) }
  claim if succeeds and was.is_valid() { @replaces_as_told(was, leaver, newcomer) }
  claim if succeeds and was.is_valid() { @replaces_harmlessly(was, leaver, newcomer) }

  @check_performer(leaver)
  check_unused(@performers, "performer", newcomer)
  @put_newcomer_in_casts(leaver, newcomer)
  @teach_covers(leaver, newcomer)
  @drop_performer(leaver)
  @performers.put(newcomer, Performer {})  // The leaver has made room.
}

// The newcomer has the leaver's parts as they were written, and everyone else knows what they knew.
pub spec fn Book.replaces_as_told(self, before: Book, leaver: Name, newcomer: Name) -> Bool {
  has_duties = every name: Name {
    if before.duties.row(name) is some(was) {
      @duties.row(name) is some(duty)
        and has_same_details(duty, was)
        and has_newcomer_in_cast(duty, was, leaver, newcomer)
        and has_covers_except(duty, was, leaver)
    }
  }

  has_company = every name: Name {
    @has_performer(name) == (name == newcomer or (name != leaver and before.has_performer(name)))
  }

  has_covers = every name: Name {
    every track: Name {
      knew = before.knows(name, track) or (track == newcomer and before.knows(name, leaver))
      @knows(name, track) == (knew and name != leaver and track != leaver)
    }
  }

  has_duties and has_company and has_covers
}

// Replacing someone must never lose a duty, alter a third person's track, or leave the leaver's
// name behind.
pub spec fn Book.replaces_harmlessly(self, before: Book, leaver: Name, newcomer: Name) -> Bool {
  @has_duties_of(before) and not @mentions(leaver) and every duty: Name {
    every other: Name {
      if other != leaver and other != newcomer {
        @is_in_track(duty, other) == before.is_in_track(duty, other)
      }
    }
  }
}

spec fn Book.mentions(self, name: Name) -> Bool {
  @has_performer(name)
    or (any other: Name { @knows(other, name) })
    or any key: Name { @duties.row(key) is some(duty) and is_named_in(duty, name) }
}

spec fn is_named_in(duty: Duty, name: Name) -> Bool {
  duty.usual_cast.has(name) or duty.known_by.has(name) or any pair: (Name, Name) {
    duty.cleared.has(pair) and (pair.0 == name or pair.1 == name)
  }
}

fn Book.put_newcomer_in_casts(edit self, leaver: Name, newcomer: Name) {
  spec was = old self
  claim if was.is_valid() {
    @is_valid() and @has_duties_of(was) and every name: Name {
      if was.duties.row(name) is some(duty) {
        @duties.row(name) is some(row) and only_gains_newcomer(row, duty, leaver, newcomer)
      }
    }
  }

  duties = @duties.all().values()
  for at, duty in duties {
    invariant if was.is_valid() {
      @is_valid() and @has_duties_of(was) and every i, each_duty in duties {
        @duties.row(each_duty.name) is some(row)
          and (only_gains_newcomer(row, each_duty, leaver, newcomer)
            or (i >= at and identical(row, each_duty)))
      }
    }

    if not duty.usual_cast.has(leaver) { continue }
    usual_cast = duty.usual_cast.map(name => if name == leaver { newcomer } else { name })
    @save_duty(Duty { ..duty, usual_cast })
  }
}

spec fn only_gains_newcomer(duty: Duty, was: Duty, leaver: Name, newcomer: Name) -> Bool {
  has_same_details(duty, was)
    and has_newcomer_in_cast(duty, was, leaver, newcomer)
    and identical(duty.known_by, was.known_by)
    and identical(duty.cleared, was.cleared)
}

fn Book.teach_covers(edit self, leaver: Name, newcomer: Name) {
  spec was = old self
  claim every name: Name { @has_performer(name) == was.has_performer(name) }
  claim every name: Name {
    every track: Name {
      @knows(name, track)
        == (was.knows(name, track) or (track == newcomer and was.knows(name, leaver)))
    }
  }

  names = @performers.all().keys()
  for at, cover in names {
    invariant every name: Name { @has_performer(name) == was.has_performer(name) }
    invariant every name: Name {
      every track: Name {
        @knows(name, track)
          == (was.knows(name, track)
            or (track == newcomer and was.knows(name, leaver) and names[..at].has(name)))
      }
    }

    _ = @performers.update(cover, performer => {
      if performer.tracks.has(leaver) { performer.tracks.add(newcomer) }
    })
  }
}

// ## Comparing a duty with what it was
// A duty has its details, its usual cast and its covers, and there's a term for each.

spec fn has_same_details(duty: Duty, was: Duty) -> Bool {
  (duty.name, duty.scene, duty.kind, duty.span, duty.need, duty.stagings, duty.note)
    == (was.name, was.scene, was.kind, was.span, was.need, was.stagings, was.note)
}

// The newcomer has each part that was the leaver's, and everyone else has the part that they had.
spec fn has_newcomer_in_cast(duty: Duty, was: Duty, leaver: Name, newcomer: Name) -> Bool {
  duty.usual_cast.size == was.usual_cast.size and every part, name in was.usual_cast {
    duty.usual_cast[part] == if name == leaver { newcomer } else { name }
  }
}

// Only what the leaver knew, or was cleared for, is gone.
spec fn has_covers_except(duty: Duty, was: Duty, leaver: Name) -> Bool {
  (every name: Name {
    duty.known_by.has(name) == (was.known_by.has(name) and name != leaver)
  })
    and every pair: (Name, Name) {
      duty.cleared.has(pair) == (was.cleared.has(pair) and pair.0 != leaver and pair.1 != leaver)
    }
}

// ## Who has what in the book

spec fn Book.knows(self, performer: Name, track: Name) -> Bool {
  @performers.row(performer) is some(row) and row.tracks.has(track)
}

pub spec fn Book.is_in_track(self, duty: Name, performer: Name) -> Bool {
  @duties.row(duty) is some(row) and row.usual_cast.has(performer)
}

spec fn Book.has_no_track(self, performer: Name) -> Bool {
  every duty: Name { not @is_in_track(duty, performer) }
}

spec fn Book.has_duties_of(self, other: Book) -> Bool {
  every name: Name {
    (@duties.row(name) is none) == (other.duties.row(name) is none)
  }
}
