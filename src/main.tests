// These tests run the real main on a simulated network, disk and clock. They cover connections,
// races and failures, and evenings.tests has whole evenings at one console.
import tasks
import server/scenarios { checkpoint, power_loss, send_sigterm, set_disk_fault, start, write_bytes }

with scenarios

const captain_token = "0123456789abcdef-kim"
const sam_token = "0123456789abcdef-sam"
const bea_token = "0123456789abcdef-bea"
const finn_token = "0123456789abcdef-finn"

pub fn with_server(scenario: fn()) {
  scenarios.run(
    main,
    settings: [
      "--listen",
      "127.0.0.1:8090",
      "CAPTAIN_TOKENS=kim:{captain_token}",
      "CAST_TOKENS=sam:{sam_token},bea:{bea_token},finn:{finn_token}",
    ],
    scenario,
  )
}

// Sends a line on the named connection, which stays open, and returns the reply.
pub fn send(connection: Str, line: Str) -> Text {
  write_bytes(connection, "{line}\n", 10s).bytes().utf8_lossy().trim_end()
}

pub fn open_console(connection: Str) {
  expect send(connection, "LOGIN {captain_token}") == "OK captain kim"
}

// Sends lines from "desk" that all have to be accepted, and returns the last one's reply.
pub fn ask(script: Str) -> Text {
  var response = ""
  for line in script.lines() {
    response = send("desk", line)
    expect not response.contains("ERR ")
  }

  response
}

const demo: Str = embed "../demo/harbor-lights.txt"

// Starts a server with the demo show loaded, and a captain on the connection "desk".
pub fn with_demo(scenario: fn()) {
  with_server(() => {
    open_console("desk")
    expect not send("desk", demo).contains("ERR ")
    scenario()
  })
}

// Leaves proposal 1 ready to publish from the connection "desk", with sam covering ann's toast.
fn prepare_night() {
  open_console("desk")
  expect send(
    "desk",
    """
      PERFORMER ann
      PERFORMER bea
      PERFORMER sam
      PLACE left
      COSTUME coat 0:10 0:05
      SCENE ball
      LINE toast ball 1:00-1:30 essential ann coat left left
      PROP tray ball 1:10-1:40 essential bea coat left left
      KNOWS sam TRACK ann
      KNOWS sam TRACK bea
      OUT ann
      PROPOSE
      """,
  ).ends_with("OK proposal 1: ready")
}

const no_sheet = "OK sam, first-night: nothing is published yet"
const first_sheet = """
    COVER   1:00-1:30 line toast (ball) for ann, left to left in coat
  OK sam, first-night: plan 1
  """

// ## Signing in

test "a stranger is disconnected, and their later lines aren't run" {
  with_server(() => {
    first_line = each("LOGIN guess", "LOGIN", "PERFORMER bea")
    response = write_bytes("stranger", "{first_line}\nPERFORMER ann\n", 10s)
    expect response.bytes().starts_with("ERR denied") and response.is_closed()
    open_console("desk")
    expect send("desk", "CAST") == "OK"
  })
}

test "the server won't start if a performer has a captain's token, or a name that can't be one" {
  with_server(() => {
    send_sigterm()
    since = checkpoint()
    start(["CAST_TOKENS={each("sam:{captain_token}", "Sam:{sam_token}")}"])
    expect since.exit_codes() == [2]
  })
}

test "the server starts with a token that has a space, but that token never signs in" {
  with_server(() => {
    send_sigterm()
    start(["CAPTAIN_TOKENS=kim:correct horse battery staple"])
    expect send("desk", "LOGIN correct horse battery staple") == "ERR denied begin with LOGIN token"
  })
}

test "LOGIN may begin after almost a minute, and then has another to arrive in" {
  with_server(() => {
    expect not write_bytes("desk", "", 55s).is_closed()
    expect not write_bytes("desk", "LOG", 30s).is_closed()
    pause = each(25s, 35s)
    expect write_bytes("desk", "IN ", pause).is_closed() == (pause == 35s)
    if pause == 25s { expect send("desk", captain_token) == "OK captain kim" }
  })
}

test "nothing that a stranger sends keeps their connection open past two minutes" {
  with_server(() => {
    drip = each("\n", "# a comment\r\n", " ", "L", "\n#")
    pause = each(10s, 50s)
    opened = checkpoint().at
    while not write_bytes("stranger", drip, pause).is_closed() {
      expect checkpoint().at - opened < 120_000
    }
  })
}

test "comments and blank lines may come before LOGIN, however they're split" {
  with_server(() => {
    script = "# Friday\r\n\nLOGIN {captain_token}\r\n"
    at = each(0..script.size)
    expect write_bytes("desk", script[..at], 10s).bytes().is_empty()
    expect write_bytes("desk", script[at..], 10s).bytes() == "OK captain kim\n"
  })
}

test "LOGIN has to end within a connection's first 4,096 bytes" {
  with_server(() => {
    login = "\nLOGIN {captain_token}"
    expect send("desk", login.pad_start(4_095, '#')) == "OK captain kim"
    expect send("wings", login.pad_start(4_096, '#')) == "ERR usage that line is too long"
  })
}

// ## Lines and time limits

test "a line may have 4,096 bytes, and a longer one closes the connection without being run" {
  with_server(() => {
    open_console("desk")
    expect send("desk", "PERFORMER ann".pad_end(4_096)) == "OK"
    response = write_bytes("desk", "{"PERFORMER bea".pad_end(4_097)}\nPERFORMER cal\n", 10s)
    expect response.bytes() == "ERR usage that line is too long\n" and response.is_closed()
    open_console("wings")
    expect send("wings", "CAST") == "  ann (spare)\nOK"
  })
}

fn is_closed(connection: Str) -> Bool { write_bytes(connection, "", 1s).is_closed() }

test "silence closes a stranger's connection after a minute, and a console after a day" {
  with_server(() => {
    open_console("desk")
    expect not is_closed("stranger")
    scenarios.wait(55s)
    expect not is_closed("stranger")
    scenarios.wait(5s)
    expect is_closed("stranger")
    scenarios.wait(23h)
    expect not is_closed("desk")
    scenarios.wait(1h)
    expect is_closed("desk")
  })
}

test "whatever someone who's signed in has sent, and however it's split, it may wait a day" {
  with_server(() => {
    login = "LOGIN {each(captain_token, sam_token)}\n"
    script = "{login}# a\r\n SHEET\r\n"
    at = each(login.size..=script.size)
    expect not write_bytes("user", script[..at], 1s).is_closed()
    scenarios.wait(23h + 59m)
    expect not is_closed("user")
    if each(false, true) {
      expect write_bytes("user", "{script[at..]}SHEET\n", 1s).bytes().starts_with("ERR ")
    } else {
      scenarios.wait(2m)
      expect is_closed("user")
    }
  })
}

test "a file of commands can have comments, blank lines and mistakes" {
  with_server(() => {
    open_console("desk")
    response =
      write_bytes("desk", "# Cast\r\n\r\nPERFORMER\r\nPERFORMER ann\r\nquit\r\nCAST\r\n", 10s)
    expect response.bytes() == "ERR usage PERFORMER name\nOK\n" and response.is_closed()
  })
}

test "an unfinished line doesn't stop a performer from being put on hold, or a captain's reply" {
  with_demo(() => {
    expect ask("OUT ana bex dev\nPROPOSE").ends_with("3 TO CUT")
    _ = ask("CUT fishwife-2\nCUT hornpipe-2\nCUT table-toss\nPUBLISH 4")
    sheet = send("phone", "LOGIN {finn_token}")
    open_console("wings")
    for (connection, part) in [("phone", " "), ("wings", "STAT"), ("stranger", "LOGIN abc")] {
      expect write_bytes(connection, part, 1s).bytes().is_empty()
    }

    scenarios.wait(70s)
    _ = ask("OUT eli")
    update = write_bytes("phone", "", 1s).bytes()
    expect update.starts_with("  HOLD") and update.ends_with("{sheet}\n")
    expect send("wings", "US") == ask("STATUS")
    expect is_closed("stranger")
  })
}

test "a shutdown doesn't wait for an idle console, or a silent stranger" {
  with_server(() => {
    open_console("desk")
    expect not is_closed("stranger")
    since = checkpoint()
    send_sigterm()
    expect since.exit_codes() == [0]
    expect checkpoint().at - since.at < 1000
  })
}

// ## A performer's connection

test "a performer is sent each new sheet without asking, even one that takes a cover away" {
  with_server(() => {
    prepare_night()
    expect send("phone", "LOGIN {sam_token}") == no_sheet
    _ = send("desk", "PUBLISH 1")
    expect send("phone", "") == first_sheet
    expect send("phone", "sheet") == first_sheet

    _ = send("desk", "IN ann")
    expect send("phone", "").starts_with("  HOLD")
    _ = send("desk", "PROPOSE")
    expect send("phone", "") == ""
    _ = send("desk", "PUBLISH 2")
    expect send("phone", "") == "  Your track is as usual.\nOK sam, first-night: plan 2"
  })
}

test "a performer is still sent a new sheet after any line of theirs, or part of one" {
  with_server(() => {
    prepare_night()
    expect send("phone", "LOGIN {sam_token}") == no_sheet
    _ = write_bytes("phone", each("\n", "# a comment\n", "REVIEW\n", "SHEET\n", "SHE"), 1s)
    _ = send("desk", "PUBLISH 1")
    expect write_bytes("phone", "", 1s).bytes() == "{first_sheet}\n"
  })
}

test "a performer can't change anything, or read another's sheet" {
  with_server(() => {
    prepare_night()
    expect send("phone", "LOGIN {sam_token}") == no_sheet
    for line in ["PUBLISH 1", "OUT sam", "SHEET bea", "REVIEW"] {
      expect send("phone", line).starts_with("ERR denied")
    }

    expect send("desk", "STATUS")
      == "  out: ann\n  proposal: 1\n  published: nothing\nOK first-night"
  })
}

test "a leaver's token is treated as a dropped performer's, and isn't the newcomer's" {
  with_server(() => {
    prepare_night()
    _ = ask("PUBLISH 1")
    expect send("phone", "LOGIN {sam_token}") == first_sheet
    expect send("phone", "REPLACE sam zoe").starts_with("ERR denied")
    _ = ask(each("DROP PERFORMER sam", "REPLACE sam zoe"))
    gone = "ERR missing there's no performer called sam"
    expect send("phone", "") == gone and send("tablet", "LOGIN {sam_token}") == gone
  })
}

// ## Races

test "two performers who sign in while the captain publishes are each sent just their own sheet" {
  with_server(() => {
    prepare_night()
    _ = send("desk", "PROP fan ball 5:00-5:10 optional bea coat left left")
    expect send("desk", "PROPOSE\nCUT fan").ends_with("OK proposal 3: ready")
    (_, to_sam, to_bea) = simulate(
      only: [],
      () => tasks.all(
        () => send("desk", "PUBLISH 3"),
        () => send("sam", "LOGIN {sam_token}"),
        () => send("bea", "LOGIN {bea_token}"),
      ),
    )

    expect to_sam.trim_prefix("{no_sheet}\n") == """
        COVER   1:00-1:30 line toast (ball) for ann, left to left in coat
      OK sam, first-night: plan 3
      """
    expect to_bea.trim_prefix("OK bea, first-night: nothing is published yet\n") == """
        SKIP    5:00-5:10 prop fan (ball): it's cut
      OK bea, first-night: plan 3
      """
  })
}

test "two captains who give one performer clashing duties at once don't both succeed" {
  with_server(() => {
    prepare_night()
    for duty in ["toast", "tray"] { open_console(duty) }
    responses =
      simulate(only: [], () => tasks.map(["toast", "tray"], duty => send(duty, "GIVE {duty} sam")))
    expect responses.count(response => response.starts_with("ERR unsafe")) == 1
    expect responses.count(response => response.contains("-> sam (given)")) == 1
  })
}

test "an absence that races with publishing either stops it or puts it on hold" {
  with_server(() => {
    prepare_night()
    open_console("wings")
    (response, _) = simulate(only: [], () => {
      tasks.all(() => send("desk", "PUBLISH 1"), () => send("wings", "OUT sam"))
    })

    sheet = send("desk", "SHEET sam")
    if response.starts_with("OK") {
      expect sheet.starts_with("  HOLD")
    } else {
      expect response.starts_with("ERR stale") and sheet == no_sheet
    }
  })
}

test "two captains who replace one leaver, or with one newcomer, at once don't both succeed" {
  with_server(() => {
    prepare_night()
    open_console("wings")
    (rival, refusal) = each(("ann joy", "ERR missing"), ("bea zoe", "ERR exists"))
    (first, second) = simulate(only: [], () => {
      tasks.all(() => send("desk", "REPLACE ann zoe"), () => send("wings", "REPLACE {rival}"))
    })

    (winner, loser) = if first == "OK" { (first, second) } else { (second, first) }
    expect winner == "OK" and loser.starts_with(refusal)
    expect ask("CAST")
      == if first == "OK" {
        "  bea\n  sam (spare) knows bea, zoe\n  zoe\nOK"
      } else if rival == "ann joy" {
        "  bea\n  joy\n  sam (spare) knows bea, joy\nOK"
      } else {
        "  ann\n  sam (spare) knows ann, zoe\n  zoe\nOK"
      }
  })
}

// ## Failures

test "a confirmed change survives a power failure" {
  with_server(() => {
    open_console("before")
    expect send("before", "PERFORMER Ann") == "OK"
    power_loss()
    start([])
    open_console("after")
    expect send("after", "performer ann") == "ERR exists there's already a performer called ann"
  })
}

test "a saved change is confirmed without waiting for the lines that were sent with it" {
  with_server(() => {
    open_console("desk")
    set_disk_fault(:slow(1s))
    response = write_bytes("desk", "PERFORMER ann\nPERFORMER bea\nPERFORMER cal\n", 1500ms)
    expect response.bytes() == "OK\n"
  })
}

test "a change that can't be saved is reported, and isn't seen" {
  with_server(() => {
    open_console("desk")
    set_disk_fault(:full)
    expect send("desk", "PERFORMER ann") == "ERR down that wasn't saved"
    expect send("desk", "CAST") == "OK"
    set_disk_fault(:ok)
    expect send("desk", "PERFORMER ann") == "OK"
  })
}

test "a change whose console was lost is shown only once it's saved, and is then sent out" {
  with_server(() => {
    prepare_night()
    set_disk_fault(:slow(2s))
    expect write_bytes("desk", "PUBLISH 1\n", 500ms).bytes().is_empty()
    scenarios.close("desk")
    expect send("phone", "LOGIN {sam_token}") == no_sheet
    expect send("phone", "") == first_sheet
  })
}

// A change that wasn't confirmed may still be on its way to the disk, so this waits for it.
fn send_with_faults(line: Str) -> Text {
  response = simulate(() => send("desk", line))
  if not response.starts_with("OK") { scenarios.wait(10s) }
  response
}

test "whatever fails, an absence is never saved without the hold that it causes" {
  with_server(() => {
    prepare_night()
    expect send("desk", "PUBLISH 1").starts_with("OK")
    response = send_with_faults("OUT sam")
    open_console("wings")
    is_out = send("wings", "STATUS").contains("out: ann, sam")
    expect is_out or not response.starts_with("OK")
    sheet = send("phone", "LOGIN {sam_token}")
    expect sheet.ends_with(first_sheet) and sheet.starts_with("  HOLD") == is_out
  })
}

test "whatever fails, publishing happens whole or not at all, and once confirmed is kept" {
  with_server(() => {
    prepare_night()
    response = send_with_faults("PUBLISH 1")
    sheet = send("phone", "LOGIN {sam_token}")
    expect sheet == first_sheet or (sheet == no_sheet and not response.starts_with("OK"))
  })
}

test "whatever fails, a track is handed over whole or not at all, and once confirmed is kept" {
  with_server(() => {
    prepare_night()
    _ = ask("PUBLISH 1")
    response = send_with_faults("REPLACE ann zoe")
    open_console("wings")
    is_replaced = not send("wings", "CAST").contains("ann")
    expect is_replaced or response != "OK"
    expect send("wings", "WHO toast")
      .starts_with(if is_replaced { "  sam\n  zoe\nOK" } else { "  ann: is out\n  sam\nOK" })
    expect send("wings", "SHEET sam").starts_with("  HOLD") == is_replaced
  })
}
