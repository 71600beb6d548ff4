// These tests run the real main on a simulated network, disk and clock.
import server/scenarios { checkpoint, power_loss, send_sigterm, set_disk_fault, start, write_bytes }

with scenarios

const captain_token = "0123456789abcdef-kim"

fn with_server(scenario: fn()) {
  scenarios.run(
    main,
    settings: ["--listen", "127.0.0.1:8090", "CAPTAIN_TOKENS=kim:{captain_token}"],
    scenario,
  )
}

// Sends a line on the named connection, which stays open, and returns the reply.
fn send(connection: Str, line: Str) -> Text {
  write_bytes(connection, "{line}\n", 10s).bytes().utf8_lossy().trim_end()
}

fn sign_in(connection: Str) {
  expect send(connection, "LOGIN {captain_token}") == "OK captain kim"
}

test "a stranger is disconnected, and their later lines aren't run" {
  with_server(() => {
    first_line = each("LOGIN guess", "LOGIN", "PERFORMER bea")
    response = write_bytes("stranger", "{first_line}\nPERFORMER ann\n", 10s)
    expect response.bytes().starts_with("ERR denied") and response.is_closed()
    sign_in("desk")
    expect send("desk", "CAST") == "OK"
  })
}

test "a file of commands can have comments, blank lines and mistakes" {
  with_server(() => {
    sign_in("desk")
    response =
      write_bytes("desk", "# Cast\r\n\r\nPERFORMER\r\nPERFORMER ann\r\nquit\r\nCAST\r\n", 10s)
    expect response.bytes() == "ERR usage PERFORMER name\nOK\n" and response.is_closed()
  })
}

test "a confirmed change survives a power failure" {
  with_server(() => {
    sign_in("before")
    expect send("before", "PERFORMER Ann") == "OK"
    power_loss()
    start([])
    sign_in("after")
    expect send("after", "performer ann") == "ERR exists there's already a performer called ann"
  })
}

test "a change that can't be saved is reported, and isn't seen" {
  with_server(() => {
    sign_in("desk")
    set_disk_fault(:full)
    expect send("desk", "PERFORMER ann") == "ERR down that wasn't saved"
    expect send("desk", "CAST") == "OK"
    set_disk_fault(:ok)
    expect send("desk", "PERFORMER ann") == "OK"
  })
}

test "a shutdown doesn't wait for an idle console" {
  with_server(() => {
    sign_in("desk")
    since = checkpoint()
    send_sigterm()
    expect since.exit_codes() == [0]
    expect checkpoint().at - since.at < 1000
  })
}
