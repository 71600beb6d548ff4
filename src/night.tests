import random
import ./generate { duty_count, random_command, random_name, random_show }
import ./helpers { company_with, send, send_all, trio }
import ./planner
import ./state { State }

fn ball() -> State {
  company_with("""
    SCENE arrival
    PROP lamp arrival 0:00-0:20 optional cal coat left left
    LINE toast ball 2:00-2:30 essential ann gown right right To the bride!
    PROP tray ball 2:10-2:40 optional bea coat left left
    LIFT swan ball 5:00-5:20 essential cal coat left left ann gown right right
    KNOWS sam TRACK ann
    KNOWS sam TRACK bea
    CLEAR swan cal ann
    CLEAR swan cal sam
    """)
}

test "a proposal is reviewed scene by scene" {
  var state = ball()
  expect send(edit state, "OUT bea ann") == "OK out: ann, bea"
  expect send(edit state, "PROPOSE") == """
      arrival: 1 as usual
      ball (The Ball): 2 recast, 1 TO CUT
    OK proposal 1: 1 TO CUT
    """

  send_all(edit state, "KNOWS cal DUTY toast\nPROPOSE")
  expect send(edit state, "REVIEW ball") == """
      recast    2:00-2:30 line toast: ann -> cal
                  cal: after lamp, change coat to gown and cross left to right (takes 1:15 of 1:40)
      recast    2:10-2:40 prop tray: bea -> sam
      recast    5:00-5:20 lift swan: cal lifting ann -> cal lifting sam
                  cal: after toast, change gown to coat and cross right to left (takes 1:10 of 2:30)
                  sam: after tray, change coat to gown and cross left to right (takes 1:15 of 2:20)
    OK proposal 2: ready
    """
}

test "a change to the book or the absences withdraws the proposal" {
  var state = ball()
  send_all(edit state, "OUT ann\nPROPOSE\nOUT ann\nIN bea\nREVIEW")
  send_all(edit state, each("OUT sam", "IN ann", "UNCLEAR swan cal sam", "NIGHT friday"))
  expect send(edit state, each("REVIEW", "REVIEW ball")).starts_with("ERR stale")
}

test "a misspelled name marks nobody out, and a new night begins with everyone in" {
  var state = ball()
  expect send(edit state, "OUT ann zed") == "ERR missing there's no performer called zed"
  expect send(edit state, "OUT bea") == "OK out: bea"
  expect send(edit state, "NIGHT friday") == "OK out: nobody"
  expect send(edit state, "NIGHT friday").starts_with("ERR exists")
}

test "the captain approves a cut, but never of an essential duty" {
  var state = ball()
  expect send(edit state, "CUT tray").starts_with("ERR stale")
  send_all(edit state, "OUT ann bea\nPROPOSE")
  expect send(edit state, "CUT toast") == "ERR essential toast can't be cut"
  expect send(edit state, "CUT tray")
    == "  cut       2:10-2:40 prop tray: bea\nOK proposal 2: ready"

  send_all(edit state, "IN bea\nPROPOSE")
  expect send(edit state, "REVIEW ball").contains("as usual  2:10-2:40 prop tray")
}

test "a duty that's given away shows what it costs, and that can be undone" {
  var state = ball()
  send_all(edit state, "OUT ann bea\nPROPOSE")
  expect send(edit state, "GIVE tray sam") == """
      UNCOVERED 2:00-2:30 line toast: ann
      recast    2:10-2:40 prop tray: bea -> sam (given)
    OK proposal 2: 1 UNCOVERED
    """
  expect send(edit state, "UNDO tray") == """
      recast    2:00-2:30 line toast: ann -> sam
      TO CUT    2:10-2:40 prop tray: bea
    OK proposal 3: 1 TO CUT
    """
  expect send(edit state, "UNDO tray").starts_with("ERR missing")
}

test "not even the captain can give a duty unsafely" {
  var state = ball()
  send_all(edit state, "OUT ann\nPROPOSE\nGIVE toast sam")
  for (line, refusal) in [
    ("GIVE toast ann", "unsafe ann is out"),
    ("GIVE toast bea", "unsafe bea doesn't know toast"),
    ("GIVE swan sam cal", "unsafe sam lifting cal isn't a pair that's cleared for swan"),
    ("GIVE swan cal", "usage swan takes 2 performers"),
    ("GIVE tray sam", "unsafe no way was found to fit that in with an earlier GIVE"),
  ] {
    expect send(edit state, line) == "ERR {refusal}"
  }
}

test "a lift that was given is taken back when its pair is no longer cleared" {
  var state = ball()
  send_all(edit state, "PROPOSE\nGIVE swan cal sam\nUNCLEAR swan cal sam\nPROPOSE")
  expect send(edit state, "REVIEW ball").contains(
    "UNCOVERED 5:00-5:20 lift swan: cal lifting ann (given to cal lifting sam, which no longer works)"
  )
  send_all(edit state, "OUT sam")
  expect send(edit state, "PROPOSE").ends_with("ready")
}

test "a cut that leaves no way between two given duties is accepted, and says what it costs" {
  var state = company_with("""
    LINE hello ball 0:00-0:10 essential ann coat left left
    ENTRANCE dash ball 0:10-0:15 optional ann coat left right
    LINE goodbye ball 0:20-0:30 essential ann coat right right
    KNOWS sam DUTY goodbye
    PROPOSE
    GIVE hello ann
    GIVE goodbye ann
    """)
  expect send(edit state, "CUT dash") == """
      cut       0:10-0:15 entrance dash: ann
      UNCOVERED 0:20-0:30 line goodbye: ann (given to ann, which no longer works)
    OK proposal 4: 1 UNCOVERED
    """
  expect send(edit state, "UNDO goodbye").ends_with("ann -> sam\nOK proposal 5: ready")
}

test "nothing is published with an essential duty uncovered, or a cut unapproved" {
  var state = ball()
  send_all(edit state, "OUT ann bea sam\nPROPOSE")
  expect send(edit state, "PUBLISH 1") == "ERR essential nobody covers toast, swan"
  send_all(edit state, "IN sam")
  expect send(edit state, "PUBLISH 1").starts_with("ERR stale")
  send_all(edit state, "PROPOSE")
  expect send(edit state, "PUBLISH 2") == "ERR unapproved CUT or GIVE tray"
  send_all(edit state, "CUT tray")
  expect send(edit state, "PUBLISH 2") == "ERR stale the latest proposal is 3, so REVIEW that"
  expect send(edit state, "SHEET sam") == "OK sam, first-night: nothing is published yet"
  expect send(edit state, "PUBLISH 3") == "OK published: 3, with sheets for cal, sam"
}

test "a sheet has a performer's covers, partners, lost duties and new turnarounds" {
  var state = ball()
  send_all(edit state, "OUT ann\nPROPOSE\nGIVE tray bea\nCUT lamp\nPUBLISH 3")
  expect send(edit state, "SHEET cal") == """
      SKIP    0:00-0:20 prop lamp (arrival): it's cut
      PARTNER 5:00-5:20 lift swan (ball), lifting sam, left to left in coat
    OK cal, first-night: plan 3
    """
  expect send(edit state, "SHEET bea").starts_with("  Your track is as usual.\nOK")
  expect send(edit state, "SHEET ann").starts_with("  You're marked out.\nOK")

  send_all(edit state, "KNOWS sam DUTY lamp\nPROPOSE\nGIVE lamp sam\nPUBLISH 5")
  expect send(edit state, "SHEET sam") == """
      COVER   0:00-0:20 prop lamp (arrival) for cal, left to left in coat
      BETWEEN after lamp, change coat to gown and cross left to right (takes 1:15 of 1:40)
      COVER   2:00-2:30 line toast (ball) for ann, right to right in gown: To the bride!
      COVER   5:00-5:20 lift swan (ball) for ann, lifted by cal, right to right in gown
    OK sam, first-night: plan 5
    """
}

test "published sheets go on hold when the facts change, and are gone the next night" {
  var state = ball()
  send_all(edit state, "OUT ann\nPROPOSE\nPUBLISH 1")
  published = send(edit state, "SHEET cal")
  send_all(edit state, "CUT lamp")
  expect send(edit state, "SHEET cal") == published

  send_all(
    edit state,
    each("OUT bea", "IN ann", "UNCLEAR swan cal sam", "CROSSING left right 9:00"),
  )
  send_all(edit state, "PROPOSE")
  for name in ["ann", "bea", "cal"] {
    expect send(edit state, "SHEET {name}").starts_with("  HOLD")
  }

  expect send(edit state, "STATUS").contains("published: 1 (ON HOLD)")

  send_all(edit state, "NIGHT friday")
  expect send(edit state, "SHEET cal") == "OK cal, friday: nothing is published yet"
  send_all(edit state, "PROPOSE")
  expect send(edit state, "PUBLISH 4") == "OK published: 4, with sheets for nobody"
}

test "the captain can see what's in the way of each possible cover" {
  var state = ball()
  send_all(edit state, """
    PROP fan ball 1:00-1:30 optional ann gown right right
    KNOWS bea DUTY fan
    KNOWS cal DUTY fan
    OUT ann
    PROPOSE
    """)
  expect send(edit state, "WHO fan") == """
      ann: is out
      bea: can't change gown to coat and cross right to left (takes 1:10 of 0:40) before tray
      cal: can't change coat to gown and cross left to right (takes 1:15 of 0:40) after lamp
      sam
    OK proposal 1: ready
    """
  expect send(edit state, "WHO tray").starts_with("  bea\n  sam: is doing toast\n")
  expect send(edit state, "WHO swan").starts_with("  cal lifting ann: ann is out\n")
}

test "a cover who would need an untimed crossing isn't used, and WHO says why" {
  var state = ball()
  send_all(edit state, "LINE call ball 9:00-9:10 essential cal coat balcony balcony\nPROPOSE")
  expect send(edit state, "WHO call")
    .starts_with("  cal: can't cross left to balcony (never timed) after swan\n")
  expect send(edit state, "PUBLISH 1") == "ERR essential nobody covers call"
}

test "a usual track that no longer fits is split too, with nobody out" {
  var state = ball()
  send_all(edit state, "RETIME toast 4:50-5:10\nPROPOSE")
  expect send(edit state, "REVIEW ball").contains("cal lifting ann -> cal lifting sam")
}

test "a name that's used again inherits nothing" {
  var state = ball()
  expect send(edit state, "DROP PERFORMER ann").starts_with("ERR exists")
  send_all(edit state, """
    KNOWS sam DUTY lamp
    OUT sam
    PROPOSE
    CUT tray
    DROP DUTY tray
    DROP PERFORMER sam
    PROPOSE
    PERFORMER sam
    PROP tray ball 2:10-2:40 essential bea coat left left
    """)
  expect send(edit state, "WHO swan") == "  cal lifting ann\nOK"
  expect send(edit state, "WHO lamp") == "  cal\nOK"
  expect send(edit state, "STATUS").contains("out: nobody")
  expect send(edit state, "PROPOSE").ends_with("3 as usual\nOK proposal 4: ready")
}

test "a newcomer isn't shown the sheet of someone who left with the same name" {
  var state = ball()
  send_all(edit state, "OUT ann\nPROPOSE\nPUBLISH 1\nDROP PERFORMER sam\nPERFORMER sam")
  expect send(edit state, "SHEET sam") == """
      HOLD    Things have changed since this was published. Ask the captain.
    OK sam, first-night: plan 1
    """
  expect send(edit state, "STATUS").contains("published: 1 (ON HOLD), with sheets for cal\n")
}

// ## Replacing a performer

test "a newcomer's lift isn't theirs to do, or to publish, until they're cleared for it" {
  var state = ball()
  send_all(edit state, "REPLACE cal zoe\nPROPOSE")
  expect send(edit state, "PUBLISH 1") == "ERR essential nobody covers swan"
  expect send(edit state, "GIVE swan zoe ann")
    == "ERR unsafe zoe lifting ann isn't a pair that's cleared for swan"
  expect send(edit state, "CLEAR swan zoe ann") == "OK"
  expect send(edit state, "PROPOSE").ends_with("3 as usual\nOK proposal 2: ready")
}

test "REPLACE withdraws the rulings on a track and the gifts to its leaver, and no others" {
  var state = ball()
  send_all(edit state, """
    PROP fan ball 8:00-8:10 optional ann gown right right
    LINE call ball 9:00-9:10 essential cal coat left left
    KNOWS ann DUTY lamp
    KNOWS sam DUTY call
    OUT bea
    PROPOSE
    GIVE lamp ann
    GIVE toast sam
    CUT tray
    GIVE swan cal sam
    CUT fan
    GIVE call sam
    """)
  if each(false, true) { send_all(edit state, "OUT ann") }
  send_all(edit state, "REPLACE ann zoe")
  expect send(edit state, "STATUS").starts_with("  out: bea\n  proposal: none\n")
  expect state.night.rulings.keys().sorted() == ["call", "tray"]

  send_all(edit state, "PROPOSE")
  review = send(edit state, "REVIEW ball")
  for line in [
    "as usual  2:00-2:30 line toast: zoe\n",
    "cut       2:10-2:40 prop tray: bea\n",
    "recast    5:00-5:20 lift swan: cal lifting zoe -> cal lifting sam\n",
    "as usual  8:00-8:10 prop fan: zoe\n",
    "recast    9:00-9:10 line call: cal -> sam (given)\n",
  ] {
    expect review.contains(line)
  }
}

test "a leaver's sheet goes with them, and the newcomer is on hold with everyone else" {
  var state = ball()
  send_all(edit state, "OUT ann\nPROPOSE\nPUBLISH 1\nREPLACE sam zoe")
  expect send(edit state, "SHEET sam") == "ERR missing there's no performer called sam"
  expect send(edit state, "SHEET zoe") == """
      HOLD    Things have changed since this was published. Ask the captain.
    OK zoe, first-night: plan 1
    """
  expect send(edit state, "STATUS").contains("published: 1 (ON HOLD), with sheets for cal\n")
}

// ## Moments

fn waltz() -> State {
  company_with("""
    ENTRANCE waltz-1 ball 1:00-3:00 essential ann gown left left
    ENTRANCE waltz-2 ball 1:00-3:00 optional bea coat left left
    MOMENT LINE toast ball 1:10-1:20 essential ann
    MOMENT PROP cup ball 1:15-1:25 optional bea
    MOMENT LIFT swan ball 2:00-2:10 optional bea ann
    PROP tray ball 4:30-4:40 optional bea coat right right
    KNOWS sam TRACK bea
    KNOWS cal DUTY cup
    KNOWS ann DUTY cup
    KNOWS bea DUTY toast
    CLEAR swan bea ann
    CLEAR swan sam ann
    CLEAR swan cal ann
    PROPOSE
    """)
}

test "a review says which entrance each moment is done from" {
  var state = waltz()
  send_all(edit state, "OUT bea\nPROPOSE\nCUT cup")
  expect send(edit state, "REVIEW ball") == """
      as usual  1:00-3:00 entrance waltz-1: ann
      recast    1:00-3:00 entrance waltz-2: bea -> sam
      as usual  1:10-1:20 line toast: ann
                  ann: during waltz-1
      cut       1:15-1:25 prop cup: bea
      recast    2:00-2:10 lift swan: bea lifting ann -> sam lifting ann
                  sam: during waltz-2
                  ann: during waltz-1
      recast    4:30-4:40 prop tray: bea -> sam
                  sam: after waltz-2, cross left to right (takes 0:40 of 1:30)
    OK proposal 3: ready
    """
}

test "WHO says who isn't on for a moment, and who has another then" {
  var state = waltz()
  expect send(edit state, "WHO cup") == """
      ann: is doing toast
      bea
      cal: isn't on then
      sam: isn't on then
    OK proposal 1: ready
    """
  expect send(edit state, "WHO swan").contains("  sam lifting ann: sam isn't on then\n")
  expect send(edit state, "WHO waltz-2") == "  bea\n  sam\nOK proposal 1: ready"

  send_all(edit state, "RETIME cup {each("1:00-1:10", "1:20-1:25")}\nPROPOSE")
  expect send(edit state, "WHO cup").starts_with("  ann\n")
}

test "GIVE of a moment brings someone on, and UNDO puts the entrance back" {
  var state = waltz()
  expect send(edit state, "GIVE cup sam") == """
      recast    1:00-3:00 entrance waltz-2: bea -> sam
      recast    1:15-1:25 prop cup: bea -> sam (given)
      recast    2:00-2:10 lift swan: bea lifting ann -> sam lifting ann
    OK proposal 2: ready
    """
  send_all(edit state, "UNDO cup")
  expect send(edit state, "REVIEW").starts_with("  ball (The Ball): 6 as usual\n")
}

test "a GIVE of a moment that's refused says why" {
  var state = waltz()
  send_all(edit state, "GIVE toast ann\nGIVE waltz-2 bea")
  for (line, refusal) in [
    ("GIVE toast sam", "sam doesn't know toast"),
    ("GIVE cup cal", "no way was found to get cal on for cup"),
    ("GIVE cup sam", "no way was found to get sam on for cup"),
    ("GIVE swan cal ann", "no way was found to get cal and ann on for swan"),
    ("GIVE cup ann", "no way was found to fit that in with an earlier GIVE"),
  ] {
    expect send(edit state, line) == "ERR unsafe {refusal}"
  }
}

test "cutting an entrance passes its moments on or leaves them open, and cuts none of them" {
  var state = waltz()
  send_all(edit state, "RETIME cup 1:20-1:25\nPROPOSE")
  expect send(edit state, "CUT waltz-2") == """
      cut       1:00-3:00 entrance waltz-2: bea
      recast    1:20-1:25 prop cup: bea -> ann
      TO CUT    2:00-2:10 lift swan: bea lifting ann
    OK proposal 3: 1 TO CUT
    """
  expect send(edit state, "PUBLISH 3") == "ERR unapproved CUT or GIVE swan"
}

test "a moment that was given is left open when its performer's only way on is cut" {
  var state = waltz()
  send_all(edit state, "GIVE toast bea")
  expect send(edit state, "CUT waltz-2")
    .contains("UNCOVERED 1:10-1:20 line toast: ann (given to bea, which no longer works)")
}

// ## Putting the show back

// Nobody can cross backstage, so no duty can go back to its performer without many others.
fn rounds() -> State {
  var state = State.new(), names = ["ana", "bex", "cleo", "sam"]
  for name in names { send_all(edit state, "PERFORMER {name}") }
  for name in names {
    for track in names[..3] { send_all(edit state, "KNOWS {name} TRACK {track}") }
  }

  send_all(edit state, "PLACE left\nPLACE right\nPLACE bridge\nCOSTUME c 0:10 0:10\nSCENE s")
  for round in 0..16 {
    minute = 4 * round
    send_all(edit state, """
      ENTRANCE ana{round}-0 s {minute + 2}:15-{minute + 3}:45 optional ana c bridge bridge
      ENTRANCE bex{round}-1 s {minute}:30-{minute + 1}:00 essential bex c right left
      ENTRANCE bex{round}-2 s {minute + 2}:30-{minute + 3}:15 optional bex c left right
      ENTRANCE cleo{round}-3 s {minute + 1}:45-{minute + 2}:00 essential cleo c bridge bridge
      """)
  }

  state
}

test "a show that one GIVE recast from end to end is as usual once that's withdrawn" {
  var state = rounds()
  send_all(edit state, "PROPOSE\nGIVE ana0-0 bex\nPROPOSE\nUNDO ana0-0")
  expect send(edit state, "REVIEW") == "  s: 64 as usual\nOK proposal 4: ready"
}

fn trio_with(script: Str) -> State {
  var state = State.new()
  send_all(edit state, "{trio}\n{script}")
  state
}

test "a dancer who was covering has her own entrance back once the swing is free" {
  var state = trio_with("OUT ana cleo\nPROPOSE\nIN cleo")
  expect send(edit state, "PROPOSE") == "  s: 2 as usual, 1 recast\nOK proposal 2: ready"
  expect send(edit state, "REVIEW s").contains("ana-1: ana -> sam\n")
}

test "a forced cut is asked for again when someone comes back, but not if they were already in" {
  var state = trio_with("OUT ana cleo dev\nPROPOSE\nCUT bex-1\nIN dev")
  expect send(edit state, "PROPOSE").starts_with("  s: 2 recast, 1 TO CUT\n")
  send_all(edit state, "CUT bex-1\nIN dev")
  expect send(edit state, "PROPOSE").starts_with("  s: 2 recast, 1 cut\n")
}

test "a forced cut outlasts the replacing of someone who was out" {
  var state = trio_with("OUT ana cleo\nPROPOSE\nCUT bex-1\nREPLACE ana zoe")
  expect send(edit state, "PROPOSE").starts_with("  s: 1 as usual, 1 recast, 1 cut\n")
}

test "after any other command, even one that changes nothing, UNDO keeps the covers that it can" {
  var state = company_with("""
    LINE toast ball 0:00-1:00 essential ann coat left left
    KNOWS sam TRACK ann
    KNOWS cal TRACK ann
    KNOWS bea TRACK ann
    OUT ann
    PROPOSE
    GIVE toast sam
    """)
  line = each("STATUS", "PROPOSE", "PUBLISH 2", "GIVE toast sam", "OUT ann", "IN bea")
  send_all(edit state, line)
  expect send(edit state, "UNDO toast")
    .contains(if line == "STATUS" { "ann -> bea\n" } else { "ann -> sam\n" })
}

// ## Random evenings

// The duties that a review lists under a label.
fn listed_as(label: Str, review: Str) -> Set<Text> {
  Set.of(review.lines().filter_map(line => {
    "{(try line.strip_prefix("  {label} ")).words().list()[2].trim_suffix(":")}"
  }))
}

type Reason = chosen | forced

test "whatever the captain does, a cut lasts just as long as its reason" (seed: u32) {
  var rng = random.new(seed), cuts = Map<Text, Reason>()
  var state = company_with(random_show(edit rng, duty_count, has_moments: each(false, true)))
  for _ in 0..40 {
    line = random_command(edit rng, state, :rulings)
    to_cut = listed_as("TO CUT", send(edit state, "REVIEW ball"))
    usual = state.book.show().usual_plan().casts
    was_out = state.night.absent
    if send(edit state, line).starts_with("ERR") { continue }

    back = was_out.difference(state.night.absent)
    match line.words().list() {
      ["CUT", duty] if not cuts.has(duty) => cuts[duty] = if to_cut.has(duty) {
        :forced
      } else {
        :chosen
      }
      ["GIVE" | "UNDO", duty, ..] => _ = cuts.swap_remove(duty)
      ["NIGHT", _] => cuts = Map()
      ["REPLACE", leaver, _] => cuts.retain((duty, _) => not usual[duty].has(leaver))
      ["IN", ..] if back.size > 0 => cuts.retain((duty, reason) => {
        not usual[duty].any(name => back.has(name))
          and (reason is :chosen or usual[duty].any(name => state.night.absent.has(name)))
      })
      else => {}
    }

    if state.night.is_proposal_current {
      expect listed_as("cut", send(edit state, "REVIEW ball")) == Set.of(cuts.keys())
    }
  }
}

test "whatever came before, undoing a GIVE at once casts every duty as it was" (seed: u32) {
  var rng = random.new(seed)
  var state = company_with(random_show(edit rng, duty_count, has_moments: each(false, true)))
  for _ in 0..20 {
    _ = send(edit state, random_command(edit rng, state, :rulings))
    duty = state.book.duty(Name("d{rng.below(duty_count)}"))
    cast = duty.usual_cast.map(_ => random_name(edit rng, state)).join(" ")
    before = state.night
    var trial = copy state
    if send(edit trial, "GIVE {duty.name} {cast}").starts_with("ERR") { continue }

    line = if rng.below(2) == 0 {
      "WHO {duty.name}"
    } else {
      random_command(edit rng, trial, :rulings)
    }

    is_next = send(edit trial, line).starts_with("ERR") or line.starts_with("WHO")
    latest = trial.night.split.plan
    if send(edit trial, "UNDO {duty.name}").starts_with("ERR") { continue }

    tonight = trial.book.show()
    if is_next and not before.rulings.has(duty.name) {
      expect trial.night.split == before.split and trial.night.rulings == before.rulings
    } else if trial.night.usual_split(tonight) is none {
      expect trial.night.split
        == planner.propose(tonight, trial.night.absent, latest, trial.night.rulings)
    }
  }
}
