import ./helpers { company_with }
import ./safety

// Returns the proposal as "duty=performer lift=base+flyer".
fn split(script: Str, absent: List<Name>) -> Text {
  tonight = company_with(script).book.show()
  plan = propose(tonight, Set.of(absent), Plan {}).plan
  expect safety.passes(tonight, Set.of(absent), plan)
  plan.casts.map((duty, cast) => "{duty}={cast.join("+")}").join(" ")
}

test "the spare is asked first, and the track is split where they can't make it" {
  script = """
    ENTRANCE waltz ball 0:00-1:00 essential ann gown left left
    PROP tray ball 1:30-2:00 essential bea coat right right
    LINE toast ball 9:00-9:10 essential cal coat left left
    KNOWS sam TRACK ann
    KNOWS sam TRACK bea
    KNOWS cal TRACK bea
    """
  expect split(script, []) == "waltz=ann tray=bea toast=cal"
  expect split(script, ["bea"]) == "waltz=ann tray=sam toast=cal"
  expect split(script, ["ann", "bea"]) == "waltz=sam tray=cal toast=cal"
}

test "someone's own duty is passed on to free them, and is cut only if it's optional and stuck" {
  script = """
    LINE toast ball 0:00-1:00 essential ann coat left left
    PROP tray ball 0:00-1:00 essential bea coat left left
    ENTRANCE guest ball 0:00-1:00 optional cal coat left left
    KNOWS bea TRACK ann
    KNOWS cal TRACK bea
    KNOWS sam TRACK cal
    KNOWS ann TRACK cal
    """
  expect split(script, ["ann"]) == "guest=sam toast=bea tray=cal"
  expect split(script, ["ann", "sam"]) == "toast=bea tray=cal"
  expect split(script, ["cal", "sam"]) == "toast=ann tray=bea"
}

test "a lift goes to a whole new pair if nobody is cleared with the partner who's left" {
  script = """
    LIFT swan ball 1:00-1:20 essential cal coat left left ann gown left left
    CLEAR swan cal ann
    CLEAR swan sam bea
    KNOWS bea TRACK ann
    """
  expect split(script, ["ann"]) == "swan=sam+bea"
  expect split(script, ["ann", "sam"]) == ""
}

test "a cover may be given a dash across the stage when there's no time to go round" {
  script = """
    LINE hello ball 0:00-0:10 essential ann coat left left
    ENTRANCE dash ball 0:10-0:15 optional cal coat left right
    LINE goodbye ball 0:20-0:30 essential bea coat right right
    KNOWS ann TRACK bea
    KNOWS ann TRACK cal
    """
  expect split(script, ["bea"]) == "hello=ann dash=ann goodbye=ann"
}
