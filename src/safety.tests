import ./helpers { company_with, read_plan }

fn accepts(script: Str, casting: Str, absent: List<Name> = []) -> Bool {
  passes(company_with(script).book.show(), Set.of(absent), read_plan(casting))
}

test "the time to change and cross is enough, and a second less isn't" {
  for (costume, place, needed) in [
    ("coat", "left", 0),
    ("gown", "left", 35),
    ("coat", "right", 40),
    ("gown", "right", 75),
  ] {
    for slack in [-1, 0] {
      script = """
        ENTRANCE one ball 0:00-1:00 essential ann coat right left
        ENTRANCE two ball {show.clock(60 + needed + slack)}-9:00 essential ann {costume} {place} balcony
        """
      expect accepts(script, "one=ann two=ann") == (slack == 0)
    }
  }
}

test "a crossing that nobody has timed can't be made, however long there is" {
  script = """
    ENTRANCE one ball 0:00-1:00 essential ann coat left left
    ENTRANCE two ball 99:00-99:30 essential ann coat balcony balcony
    """
  expect not accepts(script, "one=ann two=ann")
}

test "a dash across the stage can be what gets someone there in time" {
  script = """
    ENTRANCE one ball 0:00-1:00 essential ann coat left left
    ENTRANCE dash ball 1:00-1:05 optional ann coat left right
    ENTRANCE two ball 1:05-2:00 essential ann coat right right
    """
  expect accepts(script, "one=ann dash=ann two=ann")
  expect not accepts(script, "one=ann two=ann")
}

test "a cast has to be in, know the duty and be cleared" {
  script = """
    LINE toast ball 0:00-0:10 essential ann coat left left
    LIFT swan ball 5:00-5:20 essential cal coat left left ann coat left left
    KNOWS sam TRACK ann
    CLEAR swan cal sam
    """
  expect accepts(script, "toast=sam swan=cal+sam")
  expect not accepts(script, "toast=sam", absent: ["sam"])
  for casting in ["toast=bea", "toast=ann+sam", "swan=cal+ann", "swan=sam+cal", "swan=cal"] {
    expect not accepts(script, casting)
  }
}

test "someone who isn't in the company can't be cast, even if a duty still lists them" {
  var tonight = company_with("LINE toast ball 0:00-0:10 essential ann coat left left").book.show()
  tonight.duties[0].known_by.add("sam")
  plan = read_plan("toast=sam")
  expect passes(tonight, Set(), plan)
  tonight.performers.swap_remove("sam")
  expect not passes(tonight, Set(), plan)
}

test "a moment is done from one entrance, in its scene, that lasts for the whole of it" {
  for (when, is_accepted) in [
    ("ball 1:00-2:00", true),
    ("ball 1:20-1:30", true),
    ("ball 2:00-2:01", true),
    ("ball 0:59-1:10", false),
    ("ball 1:50-2:01", false),  // It spans two entrances.
    ("ball 2:50-3:01", false),
    ("ball 4:10-4:20", false),  // A line isn't an entrance.
    ("ball 9:00-9:10", false),
    ("feast 1:20-1:30", false),
  ] {
    script = """
      SCENE feast
      ENTRANCE one ball 1:00-2:00 essential ann coat left left
      ENTRANCE two ball 2:00-3:00 essential ann coat left left
      LINE speech ball 4:00-5:00 essential ann coat left left
      MOMENT LINE bow {when} essential ann
      """
    expect accepts(script, "one=ann two=ann speech=ann bow=ann") == is_accepted
    expect not accepts(script, "bow=ann")
  }
}

test "both of a lift's pair have to be on, and nobody's moments may overlap" {
  script = """
    ENTRANCE one ball 1:00-2:00 essential ann coat left left
    ENTRANCE two ball 1:00-2:00 essential cal coat left left
    MOMENT LIFT swan ball 1:10-1:20 essential cal ann
    MOMENT LINE early ball 1:00-1:11 essential ann
    MOMENT LINE next ball 1:20-1:30 essential ann
    CLEAR swan cal ann
    KNOWS cal TRACK ann
    """
  expect accepts(script, "one=ann two=cal swan=cal+ann next=ann")
  expect accepts(script, "two=cal early=cal")
  expect not accepts(script, "{each("one=ann", "two=cal")} swan=cal+ann")
  expect not accepts(script, "one=ann two=cal swan=cal+ann early={each("ann", "cal")}")
}

test "a turnaround is counted from the entrance, and not from a moment in it" {
  for slack in [-1, 0] {
    script = """
      ENTRANCE one ball 0:00-1:00 essential ann coat left left
      MOMENT LINE bow ball 0:10-0:20 essential ann
      ENTRANCE two ball {show.clock(135 + slack)}-9:00 essential ann gown right right
      """
    expect accepts(script, "one=ann bow=ann two=ann") == (slack == 0)
  }
}
