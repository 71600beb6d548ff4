import random
import ./generate { random_show }
import ./helpers { company, company_with, send, send_all }

test "a track lists a performer's duties in running order" {
  var state = company_with("""
    LIFT swan ball 12:00-12:20 optional cal coat left left ann gown right left
    line Toast ball 1:05-1:30 ESSENTIAL ann coat left right  À votre   santé!
    PROP tray ball 0:00-0:10 essential bea coat left left
    """)
  expect send(edit state, "TRACK ann") == """
      1:05-1:30 line toast (ball), left to right in coat: À votre santé!
      12:00-12:20 lift swan (ball), lifted by cal, right to left in gown
    OK
    """
}

test "a track lists a moment after the entrance that it's done from, if there is one" {
  var state = company_with("""
    SCENE feast
    ENTRANCE waltz ball 1:00-3:00 essential ann gown left left
    LINE speech ball 4:00-5:00 essential ann gown left left
    moment line Bow ball 1:00-1:10 ESSENTIAL ann  Good   evening
    MOMENT PROP cup feast 2:00-2:10 optional ann
    MOMENT LIFT swan ball 2:50-3:00 optional cal ann On the last bar
    MOMENT PROP fan ball 2:55-3:01 optional ann
    MOMENT PROP glass ball 4:10-4:20 optional ann
    """)
  expect send(edit state, "TRACK ann") == """
      1:00-3:00 entrance waltz (ball), left to left in gown
      1:00-1:10 line bow (ball), during waltz: Good evening
      2:00-2:10 prop cup (feast), during nothing
      2:50-3:00 lift swan (ball), lifted by cal, during waltz: On the last bar
      2:55-3:01 prop fan (ball), during nothing
      4:00-5:00 line speech (ball), left to left in gown
      4:10-4:20 prop glass (ball), during nothing
    OK
    """
  expect send(edit state, "TRACK cal")
    == "  2:50-3:00 lift swan (ball), lifting ann, during nothing: On the last bar\nOK"
}

test "a moment is learned, cleared, retimed and dropped as any duty is" {
  var state = company_with("""
    MOMENT LINE bow ball 1:00-1:10 essential ann
    MOMENT LIFT swan ball 2:00-2:10 optional cal bea
    KNOWS sam TRACK ann
    KNOWS cal DUTY bow
    CLEAR swan sam bea
    RETIME bow 1:05-1:15
    """)
  expect send(edit state, "WHO bow") == "  ann\n  cal\n  sam\nOK"
  expect send(edit state, "WHO swan") == "  sam lifting bea\nOK"
  expect send(edit state, "TRACK ann") == "  1:05-1:15 line bow (ball), during nothing\nOK"
  expect send(edit state, "DROP PERFORMER ann").starts_with("ERR exists")
  send_all(edit state, "DROP DUTY bow\nDROP PERFORMER ann")
}

test "HELP lists the forms of a moment, and so does a refusal" {
  var state = company_with("")
  response = send(edit state, each("HELP", "MOMENT LIFT swan"))
  for (kind, cast) in [("LINE", "performer"), ("PROP", "performer"), ("LIFT", "base flyer")] {
    expect response.contains("MOMENT {kind} name scene m:ss-m:ss essential|optional {cast} [note]")
  }
}

test "a bad edit is refused with its reason" {
  var state = company_with("PROP tray ball 0:00-0:10 essential bea coat left left")
  for (line, code) in [
    ("DANCE", "usage"),
    ("PERFORMER ann", "exists"),
    ("PERFORMER ann_b", "usage"),
    ("CROSSING left left 0:10", "usage"),
    ("CROSSING left attic 0:10", "missing"),
    ("CROSSING left right 40", "usage"),
    ("CROSSING left right 0:60", "usage"),
    ("CROSSING left right 1:5", "usage"),
    ("CROSSING left right -1:00", "usage"),
    ("CROSSING left right 1440:01", "usage"),
    ("CROSSING left right 9223372036854775807:00", "usage"),
    ("PROP tray ball 5:00-5:10 optional ann coat left left", "exists"),
    ("PROP cup ball 5:00-5:00 optional ann coat left left", "usage"),
    ("PROP cup ball 5:00-5:10 maybe ann coat left left", "usage"),
    ("PROP cup feast 5:00-5:10 optional ann coat left left", "missing"),
    ("PROP cup ball 5:00-5:10 optional zed coat left left", "missing"),
    ("PROP cup ball 5:00-5:10 optional ann cape left left", "missing"),
    ("PROP cup ball 5:00-5:10 optional ann coat left attic", "missing"),
    ("LIFT swan ball 5:00-5:10 optional ann coat left left ann coat left left", "usage"),
    ("SCENE feast \u{1b}[2J", "usage"),
    ("REPLACE", "usage"),
    ("REPLACE bea", "usage"),
    ("REPLACE bea zed zoe", "usage"),
    ("REPLACE zed z_z", "usage"),
    ("REPLACE b_b ann", "usage"),
    ("REPLACE zed ann", "missing"),
    ("REPLACE zed zed", "missing"),
    ("REPLACE bea ann", "exists"),
    ("REPLACE bea BEA", "exists"),
    ("TRACK zed", "missing"),
    ("WHO cup", "missing"),
    ("REVIEW feast", "missing"),
    ("KNOWS sam SCENE ball", "usage"),
    ("RETIME tray 5:00", "usage"),
    ("LIFT swan ball 5:00-5:10 optional ann coat left left", "usage"),
    ("MOMENT", "usage"),
    ("MOMENT ENTRANCE cup ball 5:00-5:10 optional ann", "usage"),
    ("MOMENT MOMENT cup ball 5:00-5:10 optional ann", "usage"),
    ("MOMENT PROP cup ball 5:00-5:10 optional", "usage"),
    ("MOMENT PROP cup ball 5:00-5:00 optional ann", "usage"),
    ("MOMENT PROP tray ball 5:00-5:10 optional ann", "exists"),
    ("MOMENT PROP cup feast 5:00-5:10 optional ann", "missing"),
    ("MOMENT PROP cup ball 5:00-5:10 optional zed", "missing"),
    ("MOMENT LIFT swan ball 5:00-5:10 optional ann", "usage"),
    ("MOMENT LIFT swan ball 5:00-5:10 optional ann ann", "usage"),
    ("MOMENT LIFT swan ball 5:00-5:10 optional ann zed", "missing"),
  ] {
    expect send(edit state, line).starts_with("ERR {code} ")
  }
}

test "a full book refuses a new name, but an old one can still be edited" {
  var state = company_with("")
  for number in 2..=200 { expect send(edit state, "SCENE s{number}") == "OK" }
  expect send(edit state, "SCENE encore") == "ERR full there's no room for another scene"
  expect send(edit state, "SCENE ball The Masked Ball") == "OK"
}

test "a duty is known by its own performer, and by those who learn it or its track" {
  var state = company_with("""
    KNOWS sam TRACK bea
    PROP tray ball 0:00-0:10 essential bea coat left left
    KNOWS cal DUTY tray
    """)
  expect send(edit state, "WHO tray") == "  bea\n  cal\n  sam\nOK"
  expect send(edit state, "CAST").contains("  bea\n  cal (spare)\n  sam (spare) knows bea\n")

  expect send(edit state, "FORGETS sam DUTY tray").starts_with("ERR missing")
  expect send(edit state, "FORGETS sam TRACK bea") == "OK"
  expect send(edit state, "FORGETS cal DUTY tray") == "OK"
  expect send(edit state, "WHO tray") == "  bea\nOK"
}

test "a clearance is for one lift and one way round, and nothing else stands in for it" {
  var state = company_with("""
    LIFT swan ball 1:00-1:20 optional cal coat left left ann gown left left
    LIFT star ball 2:00-2:20 optional cal coat left left ann gown left left
    KNOWS sam TRACK cal
    CLEAR swan sam bea
    """)
  expect send(edit state, "WHO swan") == "  sam lifting bea\nOK"
  expect send(edit state, "WHO star") == "OK"
  expect send(edit state, "KNOWS sam DUTY star").starts_with("ERR usage")
  expect send(edit state, "CLEAR swan sam sam").starts_with("ERR usage")
  expect send(edit state, "UNCLEAR swan bea sam").starts_with("ERR missing")
  expect send(edit state, "UNCLEAR swan sam bea") == "OK"
  expect send(edit state, "WHO swan") == "OK"
}

test "a title may have 500 bytes, and no more" {
  var state = company_with("")
  expect send(edit state, "SCENE feast {"é".repeat(250)}") == "OK"
  expect send(edit state, "SCENE feast {"é".repeat(250)}!").starts_with("ERR usage")
}

test "a lift holds 100 pairs" {
  var state =
    company_with("LIFT swan ball 1:00-1:20 optional cal coat left left ann gown left left")
  for number in 0..50 {
    send_all(edit state, "PERFORMER p{number}\nCLEAR swan cal p{number}\nCLEAR swan p{number} ann")
  }

  expect send(edit state, "CLEAR swan cal ann")
    == "ERR full there's no room for another pair in swan"
  expect send(edit state, "CLEAR swan cal p0") == "OK"
}

test "a crossing that's timed again is replaced both ways, and so is a costume" {
  tonight = company_with("CROSSING right left 1:10\nCOSTUME coat 0:07 0:03").book.show()
  expect tonight.crossings[("left", "right")] == 70 and tonight.crossings[("right", "left")] == 70
  expect tonight.costumes["coat"] == Costume { to_put_on: 7, to_take_off: 3 }
}

test "nobody knows a newcomer's track for having known the last of that name" {
  var state = company_with("""
    KNOWS sam TRACK bea
    DROP PERFORMER bea
    PERFORMER bea
    PROP tray ball 0:00-0:10 essential bea coat left left
    """)
  expect send(edit state, "WHO tray") == "  bea\nOK"
}

// ## Replacing a performer

test "HELP lists REPLACE, and so does a refusal" {
  var state = company_with("")
  expect send(edit state, "HELP").contains("\n  REPLACE leaver newcomer\n")
  expect send(edit state, "replace ann") == "ERR usage REPLACE leaver newcomer"
}

test "a newcomer takes every kind of duty in a track, and its covers still know them" {
  var state = company_with("""
    ENTRANCE waltz ball 1:00-3:00 essential ann gown left right Ask ann
    MOMENT PROP cup ball 1:10-1:20 optional ann
    MOMENT LIFT star ball 2:00-2:10 optional ann bea
    LINE toast ball 4:00-4:10 essential ann gown right right
    LIFT swan ball 5:00-5:20 optional cal coat left left ann gown right left
    KNOWS sam TRACK ann
    KNOWS bea DUTY toast
    REPLACE Ann Zoe
    """)
  expect send(edit state, "TRACK zoe") == """
      1:00-3:00 entrance waltz (ball), left to right in gown: Ask ann
      1:10-1:20 prop cup (ball), during waltz
      2:00-2:10 lift star (ball), lifting bea, during waltz
      4:00-4:10 line toast (ball), right to right in gown
      5:00-5:20 lift swan (ball), lifted by cal, right to left in gown
    OK
    """
  expect send(edit state, "TRACK cal")
    == "  5:00-5:20 lift swan (ball), lifting zoe, left to left in coat\nOK"
  expect send(edit state, "CAST") == "  bea\n  cal\n  sam (spare) knows zoe\n  zoe\nOK"
  expect send(edit state, "WHO toast") == "  bea\n  sam\n  zoe\nOK"
}

test "a leaver's clearances and covers pass to nobody, not even the next of that name" {
  var state = company_with("""
    PROP tray ball 0:00-0:10 essential bea coat left left
    LIFT swan ball 5:00-5:20 optional cal coat left left ann gown right left
    KNOWS ann TRACK ann
    KNOWS ann TRACK bea
    KNOWS ann DUTY tray
    CLEAR swan cal ann
    CLEAR swan ann bea
    CLEAR swan cal sam
    REPLACE ann zoe
    PERFORMER ann
    """)
  expect send(edit state, "CAST") == "  ann (spare)\n  bea\n  cal\n  sam (spare)\n  zoe\nOK"
  expect send(edit state, "WHO tray") == "  bea\nOK"
  expect send(edit state, "WHO swan") == "  cal lifting sam\nOK"
}

// A script as it would be typed with zoe in the leaver's track, knowing nothing else.
fn retyped(script: Str, leaver: Str) -> Text {
  lines = script.lines().filter(line => {
    not line.starts_with("KNOWS {leaver} ")
      and not (line.starts_with("CLEAR ") and line.words().has(leaver))
  })

  "DROP PERFORMER {leaver}\nPERFORMER zoe\n" + lines.join("\n").replace(" {leaver}", " zoe")
}

test "REPLACE leaves the book as if the track had been typed under the new name" (seed: u32) {
  var rng = random.new(seed)
  script = random_show(edit rng, 6, has_moments: each(false, true))
  leaver = each(company)
  expect company_with("{script}\nREPLACE {leaver} zoe").book.show()
    == company_with(retyped(script, leaver)).book.show()
}
