import random
import ./every_plan { all_safe_plans, keeps_to, with_cast }
import ./generate { random_show }
import ./helpers { company, company_with, read_plan, write_plan }
import ./planner { Ruling, Split }
import ./safety
import ./show { Duty, Name, Plan, Show }

// Proposes with ann out, from the usual plan with some duties recast.
fn split_from(script: Str, earlier: Str, effort: Int = 100_000) -> Split {
  tonight = company_with(script).book.show()
  absent: Set<Name> = Set.of(["ann"])
  plan = read_plan(earlier, tonight.usual_plan())
  expect safety.passes(tonight, absent, plan)
  var split = planner.propose(tonight, absent, plan, Map(), effort)
  expect safety.passes(tonight, absent, split.plan) and split.plan.casts.size == plan.casts.size
  split.plan.casts.retain((duty, cast) => tonight.usual_plan().casts[duty] != cast)
  split
}

// Returns the duties that are still recast.
fn recast_from(script: Str, earlier: Str) -> Text {
  Split { plan, gave_up_on } = split_from(script, earlier)
  expect gave_up_on.is_empty()
  write_plan(plan)
}

const swapped = """
  ENTRANCE solo ball 1:00-2:00 essential bea coat left left
  PROP tray ball 1:10-1:20 essential ann coat left left
  LINE call ball 5:00-5:10 essential ann coat left left
  KNOWS bea TRACK ann
  KNOWS sam DUTY solo
  KNOWS sam DUTY call

  """

test "only what's in the way is handed over, and only to someone who's free" {
  earlier = "solo=sam tray=bea call=bea"
  expect recast_from(swapped, earlier) == earlier
  expect recast_from("{swapped}KNOWS cal DUTY tray", earlier) == "tray=cal call=bea"

  busy = "KNOWS cal DUTY tray\nPROP lamp ball 1:00-1:30 optional cal coat left left"
  expect recast_from("{swapped}{busy}\nKNOWS sam DUTY lamp", earlier) == earlier
}

test "a ring of swapped duties goes back by a reshuffle, though nobody is free for a handover" {
  script = """
    LINE one ball 1:00-2:00 essential bea coat left left
    LINE two ball 1:00-2:00 essential cal coat left left
    LINE three ball 1:00-2:00 essential sam coat left left
    KNOWS cal DUTY one
    KNOWS sam DUTY two
    KNOWS bea DUTY three
    """
  expect recast_from(script, "one=cal two=sam three=bea") == ""
}

test "a search that gives up says so, and changes nothing" {
  split = split_from("{swapped}KNOWS cal DUTY tray", "solo=sam tray=bea call=bea", effort: 5)
  expect split.gave_up_on.keys() == ["solo"] and split.plan.casts.size == 3
}

test "a lift that's in the way isn't taken from the partner whose own it is" {
  script = """
    LINE toast ball 1:00-1:10 essential bea coat left left
    LIFT swan ball 1:00-1:20 essential cal coat left left ann coat left left
    PERFORMER dan
    KNOWS sam DUTY toast
    CLEAR swan cal bea
    CLEAR swan dan sam
    """
  earlier = "swan=cal+bea toast=sam"
  expect recast_from(script, earlier) == earlier
  expect recast_from("{script}\nCLEAR swan cal dan", earlier) == "swan=cal+dan"
}

test "one duty's return frees its cover for what was in the way of an earlier one" {
  script = """
    ENTRANCE first ball 0:00-1:00 essential bea coat left left
    PROP tray ball 0:50-2:10 essential ann coat left left
    ENTRANCE second ball 2:00-3:00 essential cal coat left left
    PROP lamp ball 2:50-3:00 essential ann coat left left
    PERFORMER dan
    KNOWS dan DUTY first
    KNOWS bea DUTY tray
    KNOWS sam DUTY tray
    KNOWS sam DUTY second
    KNOWS cal DUTY lamp
    KNOWS dan DUTY lamp
    """
  expect recast_from(script, "first=dan tray=bea second=sam lamp=cal") == "tray=sam lamp=dan"
}

test "a cover who loses their way across takes another, or hands over what they can't reach" {
  script = """
    LINE hello ball 0:00-0:10 essential ann coat left left
    ENTRANCE dash ball 0:10-0:15 essential bea coat left right
    PROP tray ball 0:10-0:15 essential ann coat left right
    LINE goodbye ball 0:20-0:30 essential ann coat right right
    KNOWS sam TRACK bea
    KNOWS sam DUTY hello
    KNOWS sam DUTY goodbye
    KNOWS bea DUTY tray
    KNOWS cal DUTY tray

    """
  earlier = "hello=sam dash=sam tray=bea goodbye=sam"
  expect recast_from(script, earlier) == earlier
  expect recast_from("{script}KNOWS sam DUTY tray", earlier) == "hello=sam tray=sam goodbye=sam"
  expect recast_from("{script}KNOWS bea DUTY goodbye", earlier) == "hello=sam tray=cal goodbye=bea"
}

test "a moment stays with someone who's still on, unless they're needed for another" {
  script = """
    ENTRANCE solo ball 0:00-1:00 essential bea coat left left
    ENTRANCE jig ball 0:00-2:00 essential ann coat left left
    MOMENT LINE toast ball 0:50-1:00 essential ann
    KNOWS sam TRACK ann
    KNOWS sam TRACK bea
    KNOWS bea TRACK ann
    """
  earlier = "solo=sam jig=bea toast=sam"
  expect recast_from(script, earlier) == "jig=sam toast=sam"
  expect recast_from("{script}\nMOMENT PROP cup ball 0:55-1:05 essential ann", "{earlier} cup=bea")
    == "jig=sam toast=bea cup=sam"
}

test "one cover that nobody can take is found without trying every way to share out the rest" {
  var script = """
    ENTRANCE solo ball 0:00-50:00 essential bea coat left left
    PROP last ball 45:00-45:10 essential ann coat left left
    PERFORMER dan
    KNOWS bea TRACK ann
    KNOWS sam TRACK bea

    """
  var earlier = "solo=sam"
  for minute in 1..=40 {
    script.add("PROP p{minute} ball {minute}:00-{minute}:30 essential ann coat left left\n")
    for name in ["cal", "dan", "sam"] { script.add("KNOWS {name} DUTY p{minute}\n") }
    earlier.add(" p{minute}=bea")
  }

  earlier.add(" last=bea")
  expect recast_from(script, earlier) == earlier
  expect not recast_from("{script}KNOWS cal DUTY last", earlier).contains("bea")
}

test "a pair who are still on for their lift aren't turned round" {
  script = """
    ENTRANCE solo ball 0:00-1:00 essential bea coat left left
    ENTRANCE jig ball 0:00-1:00 essential ann coat left left
    ENTRANCE reel ball 0:00-1:00 essential cal coat left left
    PERFORMER dan
    MOMENT LIFT swan ball 0:10-0:20 essential ann dan
    KNOWS sam TRACK ann
    KNOWS sam TRACK bea
    KNOWS bea TRACK ann
    CLEAR swan cal sam
    CLEAR swan sam cal
    """
  pair = each("cal+sam", "sam+cal")
  expect recast_from(script, "solo=sam jig=bea swan={pair}") == "jig=sam swan={pair}"
}

// ## Against every possible plan

// Whether a rival casts each duty that a plan does, and in the same way.
fn is_part_of(plan: Plan, rival: Plan) -> Bool {
  plan.casts.all((duty, cast) => rival.casts.get(duty) == cast)
}

fn costs_nobody_their_own(tonight: Show, plan: Plan, rival: Plan) -> Bool {
  tonight.duties.all(duty => {
    if plan.cast(duty) == duty.usual_cast { return rival.cast(duty) == duty.usual_cast }
    duty.usual_cast.all(name => rival.cast(duty).has(name) or not plan.cast(duty).has(name))
  })
}

fn covered(plan: Plan) -> Set<Name> { Set.of(plan.casts.keys()) }

// `rivals` are all the plans that are safe and keep to the rulings.
fn can_go_back(tonight: Show, plan: Plan, duty: Duty, rivals: [Plan]) -> Bool {
  wanted = with_cast(plan, duty, duty.usual_cast)
  returns = rivals.filter(rival => rival.cast(duty) == duty.usual_cast)

  // A duty is in the way if it's missing from one of these, and no other of them keeps more.
  cleared = returns.filter(rival => is_part_of(rival, wanted))
  kept = cleared.filter(one => cleared.all(other => other == one or not is_part_of(one, other)))
  returns.any(rival => {
    covered(rival) == covered(wanted)
      and costs_nobody_their_own(tonight, plan, rival)
      and kept.any(rest => is_part_of(rest, rival))
  })
}

test "a duty goes back whenever what's in its way can be handed over, whatever came before" (
  seed: u32,
) {
  var rng = random.new(seed), rulings = Map<Name, Ruling>()
  has_moments = each(false, true)
  tonight =
    company_with(random_show(edit rng, if has_moments { 7 } else { 5 }, has_moments)).book.show()
  absent = Set.of(company.filter(_ => rng.below(6) == 0))
  var rivals = all_safe_plans(tonight, absent)
  for duty, cast in rivals[rng.below(rivals.size)].casts {
    if rng.below(8) == 0 { rulings[duty] = :give(cast) }
  }

  rivals.retain(rival => keeps_to(rival, rulings))
  rng.shuffle(edit rivals)
  rivals.sort_by(rival => -rival.casts.size)
  for earlier in rivals.first_items(12) {
    Split { plan, gave_up_on } = planner.propose(tonight, absent, earlier, rulings)
    expect rivals.has(plan) and gave_up_on.is_empty()
    for duty in tonight.duties.filter(duty => plan.cast(duty) != duty.usual_cast) {
      expect not can_go_back(tonight, plan, duty, rivals)
    }

    // With nothing more to cover, covers move only to give a duty back, and that harms nobody.
    if covered(plan) == covered(earlier) {
      expect costs_nobody_their_own(tonight, earlier, plan)
      expect plan == earlier
        or tonight.duties.any(
          duty => plan.cast(duty) == duty.usual_cast and earlier.cast(duty) != duty.usual_cast
        )
    }
  }
}
