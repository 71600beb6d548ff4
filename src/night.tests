import ./helpers { company_with, send, send_all }
import ./state { State }

fn ball() -> State {
  company_with("""
    SCENE arrival
    PROP lamp arrival 0:00-0:20 optional cal coat left left
    LINE toast ball 2:00-2:30 essential ann gown right right To the bride!
    PROP tray ball 2:10-2:40 optional bea coat left left
    LIFT swan ball 5:00-5:20 essential cal coat left left ann gown right right
    KNOWS sam TRACK ann
    KNOWS sam TRACK bea
    CLEAR swan cal ann
    CLEAR swan cal sam
    """)
}

test "a proposal is reviewed scene by scene" {
  var state = ball()
  expect send(edit state, "OUT bea ann") == "OK out: ann, bea"
  expect send(edit state, "PROPOSE") == """
      arrival: 1 as usual
      ball (The Ball): 2 recast, 1 TO CUT
    OK proposal 1: 1 TO CUT
    """

  send_all(edit state, "KNOWS cal DUTY toast\nPROPOSE")
  expect send(edit state, "REVIEW ball") == """
      recast    2:00-2:30 line toast: ann -> cal
                  cal: after lamp, change coat to gown and cross left to right (takes 1:15 of 1:40)
      recast    2:10-2:40 prop tray: bea -> sam
      recast    5:00-5:20 lift swan: cal lifting ann -> cal lifting sam
                  cal: after toast, change gown to coat and cross right to left (takes 1:10 of 2:30)
                  sam: after tray, change coat to gown and cross left to right (takes 1:15 of 2:20)
    OK proposal 2: ready
    """
}

test "a change to the book or the absences withdraws the proposal" {
  var state = ball()
  send_all(edit state, "OUT ann\nPROPOSE\nOUT ann\nIN bea\nREVIEW")
  send_all(edit state, each("OUT sam", "IN ann", "UNCLEAR swan cal sam", "NIGHT friday"))
  expect send(edit state, each("REVIEW", "REVIEW ball")).starts_with("ERR stale")
}

test "a misspelled name marks nobody out, and a new night begins with everyone in" {
  var state = ball()
  expect send(edit state, "OUT ann zed") == "ERR missing there's no performer called zed"
  expect send(edit state, "OUT bea") == "OK out: bea"
  expect send(edit state, "NIGHT friday") == "OK out: nobody"
  expect send(edit state, "NIGHT friday").starts_with("ERR exists")
}

test "the captain approves a cut, but never of an essential duty" {
  var state = ball()
  expect send(edit state, "CUT tray").starts_with("ERR stale")
  send_all(edit state, "OUT ann bea\nPROPOSE")
  expect send(edit state, "CUT toast") == "ERR essential toast can't be cut"
  expect send(edit state, "CUT tray")
    == "  cut       2:10-2:40 prop tray: bea\nOK proposal 2: ready"

  send_all(edit state, "IN bea\nPROPOSE")
  expect send(edit state, "REVIEW ball").contains("as usual  2:10-2:40 prop tray")
}

test "a duty that's given away shows what it costs, and that can be undone" {
  var state = ball()
  send_all(edit state, "OUT ann bea\nPROPOSE")
  expect send(edit state, "GIVE tray sam") == """
      UNCOVERED 2:00-2:30 line toast: ann
      recast    2:10-2:40 prop tray: bea -> sam (given)
    OK proposal 2: 1 UNCOVERED
    """
  expect send(edit state, "UNDO tray") == """
      recast    2:00-2:30 line toast: ann -> sam
      TO CUT    2:10-2:40 prop tray: bea
    OK proposal 3: 1 TO CUT
    """
  expect send(edit state, "UNDO tray").starts_with("ERR missing")
}

test "not even the captain can give a duty unsafely" {
  var state = ball()
  send_all(edit state, "OUT ann\nPROPOSE\nGIVE toast sam")
  for (line, refusal) in [
    ("GIVE toast ann", "unsafe ann is out"),
    ("GIVE toast bea", "unsafe bea doesn't know toast"),
    ("GIVE swan sam cal", "unsafe sam lifting cal isn't a pair that's cleared for swan"),
    ("GIVE swan cal", "usage swan takes 2 performers"),
    ("GIVE tray sam", "unsafe no way was found to fit that in with an earlier GIVE"),
  ] {
    expect send(edit state, line) == "ERR {refusal}"
  }
}

test "a lift that was given is taken back when its pair is no longer cleared" {
  var state = ball()
  send_all(edit state, "PROPOSE\nGIVE swan cal sam\nUNCLEAR swan cal sam\nPROPOSE")
  expect send(edit state, "REVIEW ball").contains(
    "UNCOVERED 5:00-5:20 lift swan: cal lifting ann (given to cal lifting sam, which no longer works)"
  )
  send_all(edit state, "OUT sam")
  expect send(edit state, "PROPOSE").ends_with("ready")
}
