// Makes random shows for the company in helpers.tests.
import random
import ./helpers { company }
import ./show { Name, clock }

pub fn pick(edit rng: random.Rng, words: Str) -> Text {
  options = words.words().list()
  options[rng.below(options.size)]
}

// ## Shows

// A script of duties called d0, d1 and so on. It has no moments, or else is built around them.
pub fn random_show(edit rng: random.Rng, count: Int, has_moments: Bool) -> Text {
  var script = ""
  for at in 0..count {
    script.add(
      if has_moments { duty_in_number(edit rng, at) } else { line_or_lift(edit rng, at, count) }
    )
  }

  script + "KNOWS sam TRACK {pick(edit rng, "ann bea cal")}"
}

// These are close enough together to clash often.
fn line_or_lift(edit rng: random.Rng, at: Int, count: Int) -> Text {
  start = 5 * rng.below(5 * count)
  end = start + 5 + 5 * rng.below(4)
  heading = random_heading(edit rng, at, start, end)
  names = random_order(edit rng)
  part = random_part(edit rng, names[0])
  if rng.below(4) > 0 {
    return "LINE {heading} {part}\n{random_covers(edit rng, at)}"
  }

  "LIFT {heading} {part} {random_part(edit rng, names[1])}\n{random_pairs(edit rng, at, names)}"
}

// The entrances make up two numbers, and most of the moments are inside one.
fn duty_in_number(edit rng: random.Rng, at: Int) -> Text {
  names = random_order(edit rng)
  is_entrance = at < 2 or rng.below(5) < 2
  opening = if rng.below(4) == 0 { 60 } else { 0 }
  start = opening + 5 * rng.below(if is_entrance { 2 } else { 4 })
  end = if is_entrance { opening + 20 + 5 * rng.below(2) } else { start + 5 + 5 * rng.below(2) }
  heading = random_heading(edit rng, at, start, end)
  if is_entrance {
    kind = pick(edit rng, "ENTRANCE ENTRANCE ENTRANCE PROP")
    "{kind} {heading} {random_part(edit rng, names[0])}\n{random_covers(edit rng, at)}"
  } else if rng.below(3) == 0 {
    "MOMENT LIFT {heading} {names[0]} {names[1]}\n{random_pairs(edit rng, at, names)}"
  } else {
    "MOMENT LINE {heading} {names[0]}\n{random_covers(edit rng, at)}"
  }
}

fn random_heading(edit rng: random.Rng, at: Int, start: Int, end: Int) -> Text {
  "d{at} ball {clock(start)}-{clock(end)} {pick(edit rng, "essential optional")}"
}

// The company, with sam last so that they stay spare.
fn random_order(edit rng: random.Rng) -> List<Name> {
  var names = copy company
  rng.shuffle(edit names[..3])
  names
}

fn random_part(edit rng: random.Rng, track: Str) -> Text {
  places = "left left left left right right right right balcony"
  "{track} {pick(edit rng, "coat coat gown")} {pick(edit rng, places)} {pick(edit rng, places)}"
}

fn random_covers(edit rng: random.Rng, at: Int) -> Text {
  company.filter(_ => rng.below(2) == 0).map(name => "KNOWS {name} DUTY d{at}\n").join("")
}

// Clears the first two names for a lift, and then any two other pairs.
fn random_pairs(edit rng: random.Rng, at: Int, take names: List<Name>) -> Text {
  var script = ""
  for _ in 0..3 {
    script.add("CLEAR d{at} {names[0]} {names[1]}\n")
    rng.shuffle(edit names)
  }

  script
}
