import ./helpers { company_with }
import ./show { Cast }

// Whether the check accepts a plan that's written as "duty=performer lift=base+flyer".
fn accepts(script: Str, casting: Str, absent: List<Name> = []) -> Bool {
  var plan = Plan {}
  for word in casting.words() {
    (duty, some(names)) = word.cut('=') else panic("{word} has no cast")
    cast: Cast = names.split('+').map(name => Name(name))
    plan.casts[Name(duty)] = cast
  }

  passes(company_with(script).book.show(), Set.of(absent), plan)
}

test "the time to change and cross is enough, and a second less isn't" {
  for (costume, place, needed) in [
    ("coat", "left", 0),
    ("gown", "left", 35),
    ("coat", "right", 40),
    ("gown", "right", 75),
  ] {
    for slack in [-1, 0] {
      script = """
        ENTRANCE one ball 0:00-1:00 essential ann coat right left
        ENTRANCE two ball {show.clock(60 + needed + slack)}-9:00 essential ann {costume} {place} balcony
        """
      expect accepts(script, "one=ann two=ann") == (slack == 0)
    }
  }
}

test "a crossing that nobody has timed can't be made, however long there is" {
  script = """
    ENTRANCE one ball 0:00-1:00 essential ann coat left left
    ENTRANCE two ball 99:00-99:30 essential ann coat balcony balcony
    """
  expect not accepts(script, "one=ann two=ann")
}

test "a dash across the stage can be what gets someone there in time" {
  script = """
    ENTRANCE one ball 0:00-1:00 essential ann coat left left
    ENTRANCE dash ball 1:00-1:05 optional ann coat left right
    ENTRANCE two ball 1:05-2:00 essential ann coat right right
    """
  expect accepts(script, "one=ann dash=ann two=ann")
  expect not accepts(script, "one=ann two=ann")
}

test "a cast has to be in, know the duty and be cleared" {
  script = """
    LINE toast ball 0:00-0:10 essential ann coat left left
    LIFT swan ball 5:00-5:20 essential cal coat left left ann coat left left
    KNOWS sam TRACK ann
    CLEAR swan cal sam
    """
  expect accepts(script, "toast=sam swan=cal+sam")
  expect not accepts(script, "toast=sam", absent: ["sam"])
  for casting in ["toast=bea", "toast=ann+sam", "swan=cal+ann", "swan=sam+cal", "swan=cal"] {
    expect not accepts(script, casting)
  }
}

test "someone who isn't in the company can't be cast, even if a duty still lists them" {
  var tonight = company_with("LINE toast ball 0:00-0:10 essential ann coat left left").book.show()
  tonight.duties[0].known_by.add("sam")
  var plan = Plan {}
  plan.casts["toast"] = ["sam"]
  expect passes(tonight, Set(), plan)
  tonight.performers.swap_remove("sam")
  expect not passes(tonight, Set(), plan)
}
