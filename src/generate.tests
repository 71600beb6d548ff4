// Makes random shows and commands for the company in helpers.tests.
import random
import ./helpers { company }
import ./show { Name, clock }
import ./state { State }

pub fn pick(edit rng: random.Rng, words: Str) -> Text {
  options = words.words().list()
  options[rng.below(options.size)]
}

// ## Shows

// A script of duties called d0, d1 and so on. It has no moments, or else is built around them.
pub fn random_show(edit rng: random.Rng, count: Int, has_moments: Bool) -> Text {
  var script = ""
  for at in 0..count {
    script.add(
      if has_moments { duty_in_number(edit rng, at) } else { line_or_lift(edit rng, at, count) }
    )
  }

  script + "KNOWS sam TRACK {pick(edit rng, "ann bea cal")}"
}

// These are close enough together to clash often.
fn line_or_lift(edit rng: random.Rng, at: Int, count: Int) -> Text {
  start = 5 * rng.below(5 * count)
  end = start + 5 + 5 * rng.below(4)
  heading = random_heading(edit rng, at, start, end)
  names = random_order(edit rng)
  part = random_part(edit rng, names[0])
  if rng.below(4) > 0 {
    return "LINE {heading} {part}\n{random_covers(edit rng, at)}"
  }

  "LIFT {heading} {part} {random_part(edit rng, names[1])}\n{random_pairs(edit rng, at, names)}"
}

// The entrances make up two numbers, and most of the moments are inside one.
fn duty_in_number(edit rng: random.Rng, at: Int) -> Text {
  names = random_order(edit rng)
  is_entrance = at < 2 or rng.below(5) < 2
  opening = if rng.below(4) == 0 { 60 } else { 0 }
  start = opening + 5 * rng.below(if is_entrance { 2 } else { 4 })
  end = if is_entrance { opening + 20 + 5 * rng.below(2) } else { start + 5 + 5 * rng.below(2) }
  heading = random_heading(edit rng, at, start, end)
  if is_entrance {
    kind = pick(edit rng, "ENTRANCE ENTRANCE ENTRANCE PROP")
    "{kind} {heading} {random_part(edit rng, names[0])}\n{random_covers(edit rng, at)}"
  } else if rng.below(3) == 0 {
    "MOMENT LIFT {heading} {names[0]} {names[1]}\n{random_pairs(edit rng, at, names)}"
  } else {
    "MOMENT LINE {heading} {names[0]}\n{random_covers(edit rng, at)}"
  }
}

fn random_heading(edit rng: random.Rng, at: Int, start: Int, end: Int) -> Text {
  "d{at} ball {clock(start)}-{clock(end)} {pick(edit rng, "essential optional")}"
}

// The company, with sam last so that they stay spare.
fn random_order(edit rng: random.Rng) -> List<Name> {
  var names = copy company
  rng.shuffle(edit names[..3])
  names
}

fn random_part(edit rng: random.Rng, track: Str) -> Text {
  places = "left left left left right right right right balcony"
  "{track} {pick(edit rng, "coat coat gown")} {pick(edit rng, places)} {pick(edit rng, places)}"
}

fn random_covers(edit rng: random.Rng, at: Int) -> Text {
  company.filter(_ => rng.below(2) == 0).map(name => "KNOWS {name} DUTY d{at}\n").join("")
}

// Clears the first two names for a lift, and then any two other pairs.
fn random_pairs(edit rng: random.Rng, at: Int, take names: List<Name>) -> Text {
  var script = ""
  for _ in 0..3 {
    script.add("CLEAR d{at} {names[0]} {names[1]}\n")
    rng.shuffle(edit names)
  }

  script
}

// ## Commands

// The size of show that the commands are for.
pub const duty_count = 6

// What a test wants most of. `rulings` is absences and rulings, and `edits` adds edits to the book.
// `publishing` has those between steps toward a PUBLISH, so it often leaves a change without a new
// proposal, or that unpublished.
pub type Mix = rulings | edits | publishing

// How likely each step is in each mix, compared with the others in its column.
table Step          | rulings: Int | edits: Int | publishing: Int {
  propose           | 150          | 0          | 0
  toward_publishing | 0            | 0          | 100
  publish           | 3            | 0          | 0
  night             | 3            | 0          | 6
  mark_out          | 8            | 6          | 6
  mark_in           | 7            | 6          | 6
  give              | 8            | 7          | 7
  give_lift         | 2            | 3          | 3
  cut               | 13           | 3          | 10
  undo              | 3            | 3          | 10
  replace           | 1            | 3          | 4
  knows             | 2            | 3          | 3
  forgets           | 0            | 4          | 4
  clear             | 0            | 2          | 2
  unclear           | 0            | 3          | 2
  crossing          | 0            | 6          | 6
  drop_duty         | 0            | 3          | 3
  drop_performer    | 0            | 3          | 3
  add_performer     | 0            | 0          | 1
  retime            | 0            | 0          | 13
  costume           | 0            | 0          | 13
}

fn Step.weight(self, state: State, mix: Mix) -> Int {
  if self is :propose and state.night.is_proposal_current { return 0 }
  match mix {
    :rulings => @rulings
    :edits => @edits
    :publishing => @publishing
  }
}

// Many of these are refused.
pub fn random_command(edit rng: random.Rng, state: State, mix: Mix) -> Text {
  steps = Step.all.flat_map(step => List.filled(step.weight(state, mix), step))
  duty = "d{rng.below(duty_count)}"
  one = random_name(edit rng, state)
  other = random_name(edit rng, state)
  match steps[rng.below(steps.size)] {
    :propose => "PROPOSE"
    :toward_publishing => step_toward_publishing(state)
    :publish => "PUBLISH {state.night.proposal_number}"
    :night => "NIGHT {pick(edit rng, "friday saturday")}"
    :mark_out => "OUT {one}"
    :mark_in => "IN {one} {other}"
    :give => "GIVE {duty} {one}"
    :give_lift => "GIVE {duty} {one} {other}"
    :cut => "CUT {duty}"
    :undo => "UNDO {duty}"
    :replace => "REPLACE {one} {random_name(edit rng, state, is_member: false)}"
    :knows => "KNOWS {one} TRACK {other}"
    :forgets => "FORGETS {one} TRACK {other}"
    :clear => "CLEAR {duty} {one} {other}"
    :unclear => "UNCLEAR {duty} {one} {other}"
    :crossing => "CROSSING left {pick(edit rng, "right balcony")} {pick(edit rng, "0:05 0:50")}"
    :drop_duty => "DROP DUTY {duty}"
    :drop_performer => "DROP PERFORMER {one}"
    :add_performer => "PERFORMER {random_name(edit rng, state, is_member: false)}"
    :retime => {
      minute = rng.below(5)
      "RETIME {duty} {minute}:00-{minute}:20"
    }
    :costume => "COSTUME gown 0:{pick(edit rng, "01 45")} 0:02"
  }
}

// One of five names. It's nearly always one that's in the company, or one that isn't, as asked.
pub fn random_name(edit rng: random.Rng, state: State, is_member: Bool = true) -> Name {
  members = state.book.show().performers
  var names: List<Name> = company + ["zoe"]
  rng.shuffle(edit names)
  if rng.below(8) > 0 { names.sort_by(name => members.has(name) != is_member) }
  names[0]
}

fn step_toward_publishing(state: State) -> Text {
  if not state.night.is_proposal_current { return "PROPOSE" }
  duties = state.book.show().duties
  open = duties.first_where(duty => state.night.fate(duty) is :cut_proposed)
    else return "PUBLISH {state.night.proposal_number}"
  "CUT {open.name}"
}
