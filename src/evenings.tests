// Whole evenings at a captain's console, on the real main. Most are in the demo show.
import server/scenarios { power_loss, start }
import ./helpers { trio }
import ./main { ask, open_console, send, with_demo, with_server }

with scenarios

fn restart() {
  power_loss()
  start([])
  scenarios.close("desk")
  open_console("desk")
}

fn publish_latest() -> Text {
  (_, some(verdict)) = ask("REVIEW").cut_text("OK proposal ") else panic("there's no proposal")
  send("desk", "PUBLISH {verdict.cut(':').0}")
}

fn propose_with_three_out() { expect ask("OUT ana bex dev\nPROPOSE").ends_with("3 TO CUT") }

// ## Publishing

test "an empty book is ready to publish, with no sheets" {
  with_server(() => {
    open_console("desk")
    expect ask("PROPOSE") == "OK proposal 1: ready"
    expect ask("PUBLISH 1") == "OK published: 1, with sheets for nobody"
  })
}

test "the cast keep to a published cut that's been undone, until the next PUBLISH" {
  with_demo(() => {
    expect ask("PROPOSE\nCUT tankards\nPUBLISH 2\nUNDO tankards\nSTATUS")
      .contains("  proposal: 3\n  published: 2, with sheets for bex\n")
    expect ask("SHEET bex") == """
        SKIP    5:00-5:30 prop tankards (tavern): it's cut
        BETWEEN after fishwife-2, change oilskin to sailor and cross left to right (takes 1:25 of 5:35)
      OK bex, first-night: plan 2
      """
    expect ask("PUBLISH 3\nSHEET bex") == "  Your track is as usual.\nOK bex, first-night: plan 3"
  })
}

// ## Moments

fn enter_moments() {
  overview = ask("""
    MOMENT LINE toast tavern 6:10-6:15 essential dev Raise the mug
    MOMENT LIFT jig tavern 7:00-7:10 optional dev cleo
    KNOWS eli DUTY toast
    CLEAR jig dev cleo
    CLEAR jig eli cleo
    PROPOSE
    """)
  expect overview.contains("tavern (The Rusty Anchor): 9 as usual\n")
    and overview.ends_with("ready")
  expect ask("TRACK dev")
    .contains("  6:10-6:15 line toast (tavern), during hornpipe-2: Raise the mug\n")
  expect send("desk", "MOMENT ENTRANCE x tavern 6:00-6:05 optional dev").starts_with("ERR usage")
  expect send("desk", "MOMENT PROP barrel tavern 6:00-6:05 optional dev").starts_with("ERR exists")
}

fn pass_moments_to_a_dancer_who_is_on() {
  review = ask("OUT dev\nPROPOSE\nCUT hornpipe-2\nREVIEW tavern")
  expect review.contains("""
      recast    6:10-6:15 line toast: dev -> eli
                  eli: during hornpipe-1

    """)
  expect ask("WHO toast").starts_with("  dev: is out\n  eli\n  sam: isn't on then\nOK")
  expect send("desk", "GIVE toast sam") == "ERR unsafe no way was found to get sam on for toast"
  expect ask("REVIEW tavern") == review
}

fn publish_moments_and_restart() {
  _ = ask("CUT table-toss")
  expect publish_latest().starts_with("OK")
  restart()
  expect ask("SHEET eli").contains("""
      COVER   6:10-6:15 line toast (tavern) for dev, during hornpipe-1: Raise the mug
      COVER   7:00-7:10 lift jig (tavern) for dev, lifting cleo, during hornpipe-1

    """)
  expect ask("SHEET cleo")
    .starts_with("  PARTNER 7:00-7:10 lift jig (tavern), lifted by eli, during hornpipe-3\nOK")
}

fn expect_sam_has_the_toast() {
  review = ask("REVIEW tavern")
  expect review.contains("hornpipe-2: dev -> sam\n") and review.contains("toast: dev -> sam\n")
  expect review.contains("TO CUT    5:00-5:30 prop tankards") and not review.contains("UNCOVERED")
}

fn bring_the_swing_on() {
  _ = ask("FORGETS eli DUTY toast\nNIGHT saturday\nOUT ana bex dev\nPROPOSE")
  expect_sam_has_the_toast()

  expect ask("CUT hornpipe-2").contains("UNCOVERED 6:10-6:15 line toast")
  expect publish_latest() == "ERR essential nobody covers toast"
  _ = ask("UNDO hornpipe-2")
  expect_sam_has_the_toast()
}

fn keep_a_moment_from_a_new_entrance() {
  _ = ask("""
    MOMENT PROP basket quay 0:00-0:10 essential cleo
    NIGHT sunday
    OUT ana
    PROPOSE
    GIVE fishwife-1 cleo
    CUT fishwife-3
    """)
  expect publish_latest().starts_with("OK")
  expect ask("SHEET cleo").starts_with("""
      COVER   0:00-2:00 entrance fishwife-1 (quay) for ana, left to left in oilskin: Lead the basket line
      SKIP    0:00-2:00 entrance fishwife-3 (quay): it's cut
      KEEP    0:00-0:10 prop basket (quay), during fishwife-1
      BETWEEN after fishwife-1, change oilskin to sailor and cross left to right (takes 1:25 of 3:40)

    """)
}

fn time_a_moment_to_the_second() {
  overview = ask("NIGHT monday\nMOMENT LINE hush tavern 7:10-7:30 optional cleo\nPROPOSE")
  expect overview.ends_with("ready") and not overview.contains("recast")

  expect ask("RETIME hush 7:10-7:31\nPROPOSE\nREVIEW tavern")
    .contains("TO CUT    7:10-7:31 line hush")
  expect ask("TRACK cleo").contains("  7:10-7:31 line hush (tavern), during nothing\n")

  review = ask("RETIME hush 7:09-7:30\nPROPOSE\nGIVE hush cleo\nREVIEW tavern")
  expect review.contains("as usual  7:09-7:30 line hush: cleo (given)\n")
  expect review.contains("TO CUT    7:00-7:10 lift jig")
  expect ask("WHO jig").starts_with(
    "  dev lifting cleo: cleo is doing hush\n  eli lifting cleo: cleo is doing hush\nOK"
  )
}

test "moments are entered, covered, published and retimed over four nights" {
  with_demo(() => {
    enter_moments()
    pass_moments_to_a_dancer_who_is_on()
    publish_moments_and_restart()
    bring_the_swing_on()
    keep_a_moment_from_a_new_entrance()
    time_a_moment_to_the_second()
  })
}

// ## Someone comes back

fn expect_eli_has_his_solo_and_the_toast() {
  review = ask("REVIEW tavern")
  expect review.contains("as usual  5:40-7:30 entrance hornpipe-1: eli\n")
  expect review.contains("toast: dev -> eli\n")
}

test "a dancer who's back does his solo, and the line that the swing was covering from it" {
  with_demo(() => {
    overview = ask("""
      MOMENT LINE toast tavern 6:10-6:15 essential dev Raise the mug
      KNOWS eli DUTY toast
      KNOWS sam DUTY hornpipe-1
      OUT dev
      PROPOSE
      CUT hornpipe-2
      CUT table-toss
      OUT eli
      PROPOSE
      IN eli
      PROPOSE
      """)
    expect overview.ends_with("OK proposal 5: ready")
    expect_eli_has_his_solo_and_the_toast()
    expect ask("PUBLISH 5\nSHEET eli") == """
        COVER   6:10-6:15 line toast (tavern) for dev, during hornpipe-1: Raise the mug
      OK eli, first-night: plan 5
      """

    _ = ask("GIVE toast sam\nPROPOSE\nUNDO toast")
    expect_eli_has_his_solo_and_the_toast()
  })
}

test "a cut that absences forced is withdrawn when they end, even after a restart" {
  with_server(() => {
    open_console("desk")
    expect ask("{trio}\nOUT ana cleo\nPROPOSE\nREVIEW s")
      .contains("TO CUT    0:00-1:00 entrance bex-1")
    _ = ask("CUT bex-1\nCUT bex-1")
    restart()
    expect ask("IN ana cleo\nPROPOSE") == "  s: 3 as usual\nOK proposal 4: ready"
    expect send("desk", "UNDO bex-1").starts_with("ERR missing")
    expect ask("PUBLISH 4\nSHEET bex").starts_with("  Your track is as usual.\nOK")
  })
}

test "someone else's return leaves a cut that was chosen, and one whose cast are still out" {
  with_demo(() => {
    propose_with_three_out()
    _ = ask("CUT fishwife-2\nCUT hornpipe-2\nCUT table-toss\nCUT hornpipe-3\nIN ana")
    expect ask("PROPOSE").ends_with("ready")
    lines = ask("REVIEW quay").lines() + ask("REVIEW tavern").lines()
    expect lines.filter(line => line.starts_with("  cut ")).map(line => line.words().list()[3])
      == ["fishwife-2:", "hornpipe-2:", "hornpipe-3:", "table-toss:"]
  })
}

test "a cut that a GIVE forced is withdrawn by anyone's return" {
  with_demo(() => {
    expect ask("OUT sam\nPROPOSE\nGIVE fishwife-1 cleo\nCUT fishwife-3\nIN sam\nPROPOSE")
      .starts_with("  quay (Morning on the Quay): 4 as usual, 1 recast, 1 TO CUT\n")
    expect ask("REVIEW quay").contains("fishwife-1: ana -> cleo (given)\n")
  })
}

test "a lift's cut is withdrawn when one of its pair is back, though the other is still out" {
  with_demo(() => {
    expect ask("OUT bex dev\nPROPOSE\nCUT table-toss\nIN bex\nPROPOSE\nREVIEW tavern")
      .contains("  TO CUT    7:35-7:50 lift table-toss: dev lifting bex\n")
  })
}

// ## Trying a cast

test "a GIVE that's undone leaves the plan as it was, across a look, a refusal and a restart" {
  with_demo(() => {
    propose_with_three_out()
    _ = ask("GIVE fishwife-1 cleo\nREVIEW quay")
    expect send("desk", "CUT bosun").starts_with("ERR essential")
    restart()
    expect ask("UNDO fishwife-1") == """
        recast    0:00-2:00 entrance fishwife-1: ana -> sam
        TO CUT    0:00-2:00 entrance fishwife-2: bex
        as usual  0:00-2:00 entrance fishwife-3: cleo
      OK proposal 3: 3 TO CUT
      """
  })
}

test "only the latest GIVE is taken back exactly" {
  with_demo(() => {
    propose_with_three_out()
    expect ask("GIVE fishwife-1 cleo\nGIVE barrel eli\nUNDO barrel\nUNDO fishwife-1") == """
        recast    0:00-2:00 entrance fishwife-1: ana -> cleo
      OK proposal 5: 3 TO CUT
      """
  })
}

// ## Someone leaves

test "a newcomer's lift goes to another pair until they're cleared for it" {
  with_demo(() => {
    expect ask("REPLACE finn hal\nPROPOSE").ends_with("OK proposal 1: ready")
    expect ask("REVIEW ball")
      .contains("  recast    12:05-12:25 lift swan: hal lifting ana -> eli lifting cleo\n")
    expect ask("CLEAR swan hal ana\nPROPOSE").contains("  ball (The Admiral's Ball): 4 as usual\n")
  })
}

fn replace_a_dancer() {
  _ = ask("""
    PERFORMER gus
    ENTRANCE porter quay 0:00-2:00 essential gus sailor right right Stack the crates
    MOMENT LINE heave quay 1:00-1:05 essential gus Heave ho
    PROP candles ball 9:00-9:20 optional gus formal left left
    KNOWS sam TRACK gus
    KNOWS finn DUTY candles
    """)
  expect ask("REPLACE gus hal") == "OK"
  expect send("desk", "TRACK gus").starts_with("ERR missing")
  cast = ask("CAST")
  expect cast.contains("  hal\n  sam (spare) knows ana, bex, dev, hal\n")
    and not cast.contains("gus")
  expect ask("TRACK hal") == """
      0:00-2:00 entrance porter (quay), right to right in sailor: Stack the crates
      1:00-1:05 line heave (quay), during porter: Heave ho
      9:00-9:20 prop candles (ball), left to left in formal
    OK
    """

  overview = ask("PROPOSE")
  expect overview.contains("Quay): 8 as usual\n") and overview.ends_with("ready")
  expect ask("WHO candles").lines().map(line => line.cut(':').0.trim())
    == ["finn", "hal", "sam", "OK proposal 1"]
}

fn cover_the_newcomer() {
  _ = ask("OUT hal\nPROPOSE\nCUT candles")
  expect publish_latest().starts_with("OK")
  expect ask("SHEET sam") == """
      COVER   0:00-2:00 entrance porter (quay) for hal, right to right in sailor: Stack the crates
      COVER   1:00-1:05 line heave (quay) for hal, during porter: Heave ho
    OK sam, first-night: plan 3
    """
}

fn refuse_bad_replacements() {
  before = ask("STATUS") + ask("SHEET sam")
  for (names, code) in [
    ("hal", "usage"),
    ("hal i_vy", "usage"),
    ("gus ivy", "missing"),
    ("gus sam", "missing"),
    ("hal sam", "exists"),
    ("hal HAL", "exists"),
  ] {
    expect send("desk", "REPLACE {names}").starts_with("ERR {code} ")
  }

  expect before.starts_with("  out: hal\n") and ask("STATUS") + ask("SHEET sam") == before
}

fn replace_someone_who_is_out_and_restart() {
  _ = ask("CUT tankards\nREPLACE hal ivy")
  restart()
  expect ask("STATUS").starts_with("  out: nobody\n  proposal: none\n")
  expect ask("SHEET sam").starts_with("  HOLD")
  expect send("desk", "SHEET hal").starts_with("ERR missing")

  expect ask("PROPOSE") == """
      quay (Morning on the Quay): 8 as usual
      tavern (The Rusty Anchor): 6 as usual, 1 cut
      ball (The Admiral's Ball): 5 as usual
    OK proposal 5: ready
    """
  expect ask("REVIEW tavern").contains("cut       5:00-5:30 prop tankards: bex\n")
  expect ask("REVIEW ball").contains("as usual  9:00-9:20 prop candles: ivy\n")
  expect send("desk", "UNDO candles").starts_with("ERR missing")
  expect publish_latest().starts_with("OK")
  for name in ["sam", "ivy"] {
    expect ask("SHEET {name}").starts_with("  Your track is as usual.\nOK")
  }
}

fn replace_a_spare_in_a_full_company() {
  for number in 1..=92 { _ = ask("PERFORMER extra-{number}") }
  expect send("desk", "PERFORMER jo").starts_with("ERR full")
  expect ask("REPLACE extra-1 jo") == "OK"
  cast = ask("CAST")
  expect cast.count(" (spare)") == 93 and cast.lines().count(line => line.starts_with(" ")) == 100
  expect cast.contains("  jo (spare)\n") and not cast.contains("extra-1 ")
}

test "a track is handed on twice, and a spare is replaced in a full company" {
  with_demo(() => {
    replace_a_dancer()
    cover_the_newcomer()
    refuse_bad_replacements()
    replace_someone_who_is_out_and_restart()
    replace_a_spare_in_a_full_company()
  })
}
