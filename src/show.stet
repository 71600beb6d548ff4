// A show as it's usually performed: who does what, when, where and in which costume.
import server/store

// What a performer, a place, a costume, a scene, a duty or a night is called at the console.
pub type Name = Text where is_name(it)

// Free text. It's printed on other people's terminals, so it can't hold control characters.
pub type Note = Text where is_note(it)

// A length of time, or a time since the curtain rose.
pub type Seconds = Int where 0 <= it <= 24 * 60 * 60

fn is_name(text: Str) -> Bool {
  1 <= text.size <= 32 and text.bytes.all(byte => byte is 'a'..='z' | '0'..='9' | '-')
}

fn is_note(text: Str) -> Bool {
  text.size <= 500 and not text.char_list().any(char => char.is_unsafe_to_print())
}

pub fn clock(seconds: Int) -> Text { "{seconds / 60}:{(seconds % 60).zero_pad(2)}" }

// `tracks` names the others whose whole tracks this performer knows.
pub data Performer { tracks: Set<Name> = Set() }

pub data Costume { to_put_on: Seconds, to_take_off: Seconds }
pub data Scene { title: Note }

// How one person plays their part in a duty. They go on at the place `from`, and come off at `to`.
pub data Staging { costume: Name, from: Name, to: Name }

pub type Kind = entrance | line | prop | lift
pub type Need = essential | optional
pub data Span { start: Seconds, end: Seconds } where start < end

// A lift is one duty with two parts, the base's and then the flyer's, so it can't be half cast.
pub data Duty {
  name: Name,
  scene: Name,
  kind: Kind,
  span: Span,
  need: Need,
  usual_cast: Cast,
  stagings: List<Staging>,  // for each of the cast, unless it's a moment
  note: Note,
  known_by: Set<Name> = Set(),  // those who have learned this duty by itself, unless it's a lift
  cleared: Set<(Name, Name)> = Set(),  // each base and flyer who may do this lift together
}
  where usual_cast.size == (if kind is :lift { 2 } else { 1 })
    and (stagings.size == usual_cast.size or (stagings.size == 0 and kind is not :entrance))

// A moment is a line, a prop move or a lift inside a number, so its cast are already on.
pub fn Duty.is_moment(self) -> Bool { @stagings.is_empty() }

// Whether being in an entrance puts someone on stage for the whole of a moment.
pub spec fn is_inside(moment: Duty, entrance: Duty) -> Bool {
  moment.is_moment()
    and entrance.kind is :entrance
    and entrance.scene == moment.scene
    and entrance.span.start <= moment.span.start < moment.span.end <= entrance.span.end
}

pub fn Duty.surrounds(self, other: Duty) -> Bool {
  claim result == is_inside(other, self)

  @span.start <= other.span.start
    and @span.end >= other.span.end
    and @kind is :entrance
    and other.is_moment()
    and @scene == other.scene
}

// Whether these are two moments that one person couldn't both do.
pub fn Duty.competes_with(self, other: Duty) -> Bool {
  @span.start < other.span.end
    and other.span.start < @span.end
    and @is_moment()
    and other.is_moment()
    and @name != other.name
}

pub data Show {
  performers: Map<Name, Performer>,
  costumes: Map<Name, Costume>,
  crossings: Map<(Name, Name), Seconds>,
  scenes: Map<Name, Scene>,
  duties: List<Duty>,  // in the order that they start, and with moments last in a tie
}

pub spec fn Show.is_in_running_order(self) -> Bool {
  every j in 0..@duties.size {
    every i in 0..j { @duties[i].span.start <= @duties[j].span.start }
  }
}

pub spec fn Show.has_distinct_duties(self) -> Bool {
  every j in 0..@duties.size {
    every i in 0..j { @duties[i].name != @duties[j].name }
  }
}

pub fn Show.duty_names_where(self, test: fn(Duty) -> Bool) -> List<Name> {
  @duties.filter_map(duty => if test(duty) { duty.name } else { none })
}

// Who does each part of a duty. It's empty if nobody does.
pub type Cast = List<Name>

// Who does each duty in one performance.
pub data Plan { casts: Map<Name, Cast> = Map() }

pub fn Plan.cast(self, duty: Duty) -> [Name] { @casts.get(duty.name) else [] }

// Those who come on for a duty, and so may have had to change or cross. Nobody does for a moment.
pub fn Plan.coming_on(self, duty: Duty) -> [Name] {
  // The rules for turnarounds call this too, so it mustn't hide anyone who has a costume and
  // places.
  claim if duty.stagings.size > 0 { result == @cast(duty) } else { result.is_empty() }

  if duty.is_moment() { [] } else { @cast(duty) }
}

pub spec fn Show.is_usual(self, plan: Plan) -> Bool {
  every duty in @duties { plan.cast(duty) == duty.usual_cast }
}

pub fn Show.usual_plan(self) -> Plan {
  claim if @has_distinct_duties() { @is_usual(result) }

  Plan { casts: Map.of(@duties, duty => (duty.name, duty.usual_cast)) }
}

pub spec fn Show.is_on(self, plan: Plan, moment: Duty, performer: Name) -> Bool {
  any duty in @duties { is_inside(moment, duty) and plan.cast(duty).has(performer) }
}

// The entrance that a performer is in for the whole of a moment.
pub fn Show.entrance_for(self, plan: Plan, moment: Duty, performer: Name) -> read Duty? {
  claim (result is not none) == @is_on(plan, moment, performer)
  claim if result is some(duty) { is_inside(moment, duty) and plan.cast(duty).has(performer) }

  @duties.first_where(duty => duty.surrounds(moment) and plan.cast(duty).has(performer))
}

// Every cast that could do a duty, if they were in and had the time.
pub fn Show.casts_for(self, duty: Duty) -> List<Cast> {
  var casts = List<Cast>()
  if duty.kind is :lift {
    for (base, flyer) in duty.cleared { casts.push([base, flyer]) }
    return casts
  }

  track = duty.usual_cast[0]
  for name, performer in @performers {
    if name == track or performer.tracks.has(track) or duty.known_by.has(name) {
      casts.push([name])
    }
  }

  casts
}

// A spare performer, or swing, has no track of their own.
pub fn Show.is_spare(self, performer: Name) -> Bool {
  @duties.all(duty => not duty.usual_cast.has(performer))
}

// The seconds that it takes to change and cross between two parts, one after the other. It's none
// if nobody has timed that.
pub fn Show.turnaround(self, first: Staging, second: Staging) -> Int? {
  var seconds = 0
  if first.costume != second.costume {
    seconds += (try @costumes.get(first.costume)).to_take_off
    seconds += (try @costumes.get(second.costume)).to_put_on
  }

  if first.to != second.from { seconds += try @crossings.get((first.to, second.from)) }
  seconds
}

pub fn cast_text(cast: [Name]) -> Text { cast.join(" lifting ") }

pub fn Duty.heading(self) -> Text {
  "{clock(@span.start)}-{clock(@span.end)} {@kind.name} {@name}"
}

// Says all that one member of a duty's cast needs to do their part.
pub fn Show.directions(self, plan: Plan, duty: Duty, position: Int) -> Text {
  cast = plan.cast(duty)
  track = duty.usual_cast[position]
  var line = "{duty.heading()} ({duty.scene})"
  if cast[position] != track { line.add(" for {track}") }
  if cast is [base, flyer] {
    line.add(if position == 0 { ", lifting {flyer}" } else { ", lifted by {base}" })
  }

  if duty.is_moment() {
    line.add(", {@during(plan, duty, cast[position])}")
  } else {
    staging = duty.stagings[position]
    line.add(", {staging.from} to {staging.to} in {staging.costume}")
  }

  if not duty.note.is_empty() { line.add(": {duty.note}") }
  line
}

pub fn Show.during(self, plan: Plan, moment: Duty, performer: Name) -> Text {
  entrance = @entrance_for(plan, moment, performer) else return "during nothing"
  "during {entrance.name}"
}

// ## Duties that were saved before there were moments

data PartV1 { track: Name, costume: Name, from: Name, to: Name }

data DutyV1 {
  name: Name,
  scene: Name,
  kind: Kind,
  span: Span,
  need: Need,
  parts: List<PartV1>,
  note: Note,
  known_by: Set<Name> = Set(),
  cleared: Set<(Name, Name)> = Set(),
} where parts.size == if kind is :lift { 2 } else { 1 }

pub DutyV1 is store.Row

pub Duty is store.Row {
  version = 2

  fn upgrade(take old: DutyV1) -> Duty {
    Duty {
      name: old.name,
      scene: old.scene,
      kind: old.kind,
      span: old.span,
      need: old.need,
      usual_cast: old.parts.map(part => part.track),
      stagings: old.parts.map(part => Staging {
        costume: part.costume,
        from: part.from,
        to: part.to,
      }),
      note: old.note,
      known_by: old.known_by,
      cleared: old.cleared,
    }
  }
}
