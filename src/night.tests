import ./helpers { company_with, send, send_all }
import ./state { State }

fn ball() -> State {
  company_with("""
    SCENE arrival
    PROP lamp arrival 0:00-0:20 optional cal coat left left
    LINE toast ball 2:00-2:30 essential ann gown right right To the bride!
    PROP tray ball 2:10-2:40 optional bea coat left left
    LIFT swan ball 5:00-5:20 essential cal coat left left ann gown right right
    KNOWS sam TRACK ann
    KNOWS sam TRACK bea
    CLEAR swan cal ann
    CLEAR swan cal sam
    """)
}

test "a proposal is reviewed scene by scene" {
  var state = ball()
  expect send(edit state, "OUT bea ann") == "OK out: ann, bea"
  expect send(edit state, "PROPOSE") == """
      arrival: 1 as usual
      ball (The Ball): 2 recast, 1 TO CUT
    OK proposal 1: 1 TO CUT
    """

  send_all(edit state, "KNOWS cal DUTY toast\nPROPOSE")
  expect send(edit state, "REVIEW ball") == """
      recast    2:00-2:30 line toast: ann -> cal
                  cal: after lamp, change coat to gown and cross left to right (takes 1:15 of 1:40)
      recast    2:10-2:40 prop tray: bea -> sam
      recast    5:00-5:20 lift swan: cal lifting ann -> cal lifting sam
                  cal: after toast, change gown to coat and cross right to left (takes 1:10 of 2:30)
                  sam: after tray, change coat to gown and cross left to right (takes 1:15 of 2:20)
    OK proposal 2: ready
    """
}

test "a change to the book or the absences withdraws the proposal" {
  var state = ball()
  send_all(edit state, "OUT ann\nPROPOSE\nOUT ann\nIN bea\nREVIEW")
  send_all(edit state, each("OUT sam", "IN ann", "UNCLEAR swan cal sam", "NIGHT friday"))
  expect send(edit state, each("REVIEW", "REVIEW ball")).starts_with("ERR stale")
}

test "a misspelled name marks nobody out, and a new night begins with everyone in" {
  var state = ball()
  expect send(edit state, "OUT ann zed") == "ERR missing there's no performer called zed"
  expect send(edit state, "OUT bea") == "OK out: bea"
  expect send(edit state, "NIGHT friday") == "OK out: nobody"
  expect send(edit state, "NIGHT friday").starts_with("ERR exists")
}
