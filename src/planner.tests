import random
import ./every_plan { all_safe_plans, keeps_to }
import ./generate { pick, random_show }
import ./helpers { company, company_with, send, send_all, write_plan }
import ./safety

fn split(script: Str, absent: List<Name>) -> Text {
  tonight = company_with(script).book.show()
  plan = propose(tonight, Set.of(absent), Plan {}, Map()).plan
  expect safety.passes(tonight, Set.of(absent), plan)
  write_plan(plan)
}

test "the spare is asked first, and the track is split where they can't make it" {
  script = """
    ENTRANCE waltz ball 0:00-1:00 essential ann gown left left
    PROP tray ball 1:30-2:00 essential bea coat right right
    LINE toast ball 9:00-9:10 essential cal coat left left
    KNOWS sam TRACK ann
    KNOWS sam TRACK bea
    KNOWS cal TRACK bea
    """
  expect split(script, []) == "waltz=ann tray=bea toast=cal"
  expect split(script, ["bea"]) == "waltz=ann tray=sam toast=cal"
  expect split(script, ["ann", "bea"]) == "waltz=sam tray=cal toast=cal"
}

test "someone's own duty is passed on to free them, and is cut only if it's optional and stuck" {
  script = """
    LINE toast ball 0:00-1:00 essential ann coat left left
    PROP tray ball 0:00-1:00 essential bea coat left left
    ENTRANCE guest ball 0:00-1:00 optional cal coat left left
    KNOWS bea TRACK ann
    KNOWS cal TRACK bea
    KNOWS sam TRACK cal
    KNOWS ann TRACK cal
    """
  expect split(script, ["ann"]) == "guest=sam toast=bea tray=cal"
  expect split(script, ["ann", "sam"]) == "toast=bea tray=cal"
  expect split(script, ["cal", "sam"]) == "toast=ann tray=bea"
}

test "a lift goes to a whole new pair if nobody is cleared with the partner who's left" {
  script = """
    LIFT swan ball 1:00-1:20 essential cal coat left left ann gown left left
    CLEAR swan cal ann
    CLEAR swan sam bea
    KNOWS bea TRACK ann
    """
  expect split(script, ["ann"]) == "swan=sam+bea"
  expect split(script, ["ann", "sam"]) == ""
}

test "a cover may be given a dash across the stage when there's no time to go round" {
  script = """
    LINE hello ball 0:00-0:10 essential ann coat left left
    ENTRANCE dash ball 0:10-0:15 optional cal coat left right
    LINE goodbye ball 0:20-0:30 essential bea coat right right
    KNOWS ann TRACK bea
    KNOWS ann TRACK cal
    """
  expect split(script, ["bea"]) == "hello=ann dash=ann goodbye=ann"
}

fn expect_no_better_plan(tonight: Show, plan: Plan, rivals: [Plan]) {
  covered = tonight.duties.filter(duty => plan.casts.has(duty.name))
  for open in tonight.duties.filter(duty => not plan.casts.has(duty.name)) {
    wanted = covered.filter(duty => duty.need is :essential or open.need is :optional) + [open]
    expect not rivals.any(rival => wanted.all(duty => rival.casts.has(duty.name)))
  }
}

test "a duty is left open only if covering it would cost one that matters as much" (seed: u32) {
  var rng = random.new(seed), earlier = Plan {}
  has_moments = each(false, true)
  tonight =
    company_with(random_show(edit rng, if has_moments { 7 } else { 5 }, has_moments)).book.show()
  for _ in 0..3 {
    absent = Set.of(company.filter(_ => rng.below(4) == 0))
    Split { plan, gave_up_on } = propose(tonight, absent, earlier, Map())
    expect safety.passes(tonight, absent, plan) and gave_up_on.is_empty()
    expect_no_better_plan(tonight, plan, all_safe_plans(tonight, absent))
    earlier = plan
  }
}

test "GIVE is accepted just when a safe plan allows it, and rulings cost no more than they must" (
  seed: u32,
) {
  _ = check_random_rulings(seed, has_moments: each(false, true))
}

// Random evenings seldom reach this case, so the seed is one that does.
test "a CUT that breaks a GIVE says so, and once it's undone the rulings are all obeyed again" {
  expect check_random_rulings(427341055, has_moments: false)
}

// Returns whether a CUT broke a GIVE on the way.
fn check_random_rulings(seed: u32, has_moments: Bool) -> Bool {
  var rng = random.new(seed), has_broken_a_give = false
  var state = company_with(random_show(edit rng, if has_moments { 7 } else { 5 }, has_moments))
  send_all(edit state, "OUT {pick(edit rng, "ann bea cal sam")}\nPROPOSE")
  tonight = state.book.show()
  safe_plans = all_safe_plans(tonight, state.night.absent)
  for _ in 0..8 {
    duty = tonight.duties[rng.below(tonight.duties.size)]
    if rng.below(3) == 0 {
      _ = send(edit state, "{pick(edit rng, "CUT UNDO")} {duty.name}")
    } else {
      var names = copy company, asked = copy state.night.rulings
      rng.shuffle(edit names)
      names.truncate(duty.usual_cast.size)
      asked[duty.name] = :give(names)
      response = send(edit state, "GIVE {duty.name} {names.join(" ")}")
      expect response.starts_with("ERR") != safe_plans.any(plan => keeps_to(plan, asked))
    }

    // A CUT can take away the only way from one given duty to another, or onto the stage.
    if not safe_plans.any(plan => keeps_to(plan, state.night.rulings)) {
      expect state.night.rulings[duty.name] is :cut | :forced_cut
      expect send(edit state, "REVIEW ball").contains("which no longer works")
      send_all(edit state, "UNDO {duty.name}")
      has_broken_a_give = true
    }

    rivals = safe_plans.filter(plan => keeps_to(plan, state.night.rulings))
    expect keeps_to(state.night.split.plan, state.night.rulings)
    expect_no_better_plan(tonight, state.night.split.plan, rivals)
  }

  has_broken_a_give
}

test "when everyone is back, so is the usual show, if it's safe" (seed: u32) {
  var rng = random.new(seed)
  tonight = company_with(random_show(edit rng, 4, each(false, true))).book.show()
  usual = Plan { casts: Map.of(tonight.duties, duty => (duty.name, duty.usual_cast)) }
  if not safety.passes(tonight, Set(), usual) { return }
  for name in company {
    earlier = propose(tonight, Set.of([name]), Plan {}, Map()).plan
    expect propose(tonight, Set(), earlier, Map()).plan == usual
  }
}

test "a search that's stopped at any point leaves a safe plan" (seed: u32, effort: u8) {
  var rng = random.new(seed)
  tonight = company_with(random_show(edit rng, 12, each(false, true))).book.show()
  absent = Set.of([company[0]])
  expect safety.passes(
    tonight,
    absent,
    propose(tonight, absent, Plan {}, Map(), effort: Int(effort) * 4).plan,
  )
}

test "a search that gives up says so" {
  tonight = company_with("LINE toast ball 0:00-1:00 essential ann coat left left").book.show()
  expect propose(tonight, Set(), Plan {}, Map(), effort: 0).gave_up_on.has("toast")
}

test "a long essential duty displaces many optional ones, without trying every reshuffle of them" {
  var script = "ENTRANCE waltz ball 0:00-30:00 essential ann coat left left\n"
  for name in ["bea", "cal", "sam"] {
    for track in company { script.add("KNOWS {name} TRACK {track}\n") }
    for minute in 0..30 {
      script.add(
        "PROP {name}-{minute} ball {minute}:00-{minute}:30 optional {name} coat left left\n"
      )
    }
  }

  expect split(script, ["ann"]).contains("waltz=")
}

test "a moment goes to someone who's on, or else someone is brought on, in a spot that's open" {
  script = """
    ENTRANCE one ball 0:00-1:00 optional bea coat left left
    ENTRANCE two ball 0:00-1:00 optional ann coat left left
    PROP tray ball 0:20-0:30 optional sam coat left left
    MOMENT LINE toast ball 0:10-0:20 essential ann
    KNOWS sam TRACK ann
    KNOWS sam TRACK bea
    """
  expect split(script, []) == "one=bea two=ann toast=ann tray=sam"
  expect split("{script}\nKNOWS bea DUTY toast", ["ann"]) == "one=bea toast=bea tray=sam"
  expect split(script, ["ann"]) == "one=bea two=sam toast=sam"
  expect split("{script}\nKNOWS bea DUTY two", ["ann"]) == "one=bea two=sam toast=sam"
}

test "an optional entrance isn't dropped from under an essential moment" {
  script = """
    ENTRANCE guest ball 0:00-1:00 optional bea coat left left
    MOMENT LINE toast ball 0:10-0:20 essential bea
    PROP tray ball 0:30-0:40 essential ann coat left left
    KNOWS bea DUTY tray
    KNOWS sam DUTY guest
    """
  expect split(script, ["ann"]) == "guest=bea toast=bea"
  expect split("{script}\nKNOWS sam DUTY toast", ["ann"]) == "guest=sam toast=sam tray=bea"
}

// Only bea can cover for ann, and her own number has 40 essential lines. Anyone else can say all
// but the last.
fn busy_number() -> Text {
  var script = """
    PERFORMER dan
    PERFORMER eve
    PROP tray ball 0:00-0:10 essential ann coat left left
    KNOWS bea DUTY tray

    """
  for name in ["bea", "cal", "dan", "eve"] {
    script.add("ENTRANCE jig-{name} ball 0:00-50:00 essential {name} coat left left\n")
  }

  script.add("KNOWS sam DUTY jig-bea\n")
  for minute in 1..=40 {
    script.add("MOMENT LINE m{minute} ball {minute}:00-{minute}:30 essential bea\n")
    if minute == 40 { break }
    for name in ["cal", "dan", "eve", "sam"] { script.add("KNOWS {name} DUTY m{minute}\n") }
  }

  script
}

test "an entrance changes hands with many moments, without trying every way to share them out" {
  var state = company_with("{busy_number()}OUT ann")
  expect send(edit state, "PROPOSE").ends_with("1 UNCOVERED")
  expect state.night.split.gave_up_on.is_empty()

  expect send(edit state, "KNOWS cal DUTY m40") == "OK"
  expect send(edit state, "PROPOSE").starts_with("  ball (The Ball): 3 as usual, 42 recast\n")

  expect send(edit state, "IN ann") == "OK out: nobody"
  expect send(edit state, "PROPOSE").starts_with("  ball (The Ball): 45 as usual\n")
}

test "an entrance goes back with all of its moments, though each has a small share of the effort" {
  tonight = company_with("{busy_number()}KNOWS sam DUTY m40").book.show()
  earlier = propose(tonight, Set.of(["bea"]), Plan {}, Map()).plan
  expect earlier.casts["m40"] == ["sam"]
  expect propose(tonight, Set(), earlier, Map(), effort: 20_000).plan == tonight.usual_plan()
}
