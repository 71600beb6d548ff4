// These tests run the real main on a simulated network, disk and clock.
import server/scenarios { checkpoint, power_loss, send_sigterm, set_disk_fault, start, write_bytes }

with scenarios

fn with_server(scenario: fn()) {
  scenarios.run(main, settings: ["--listen", "127.0.0.1:8090"], scenario)
}

// Sends a line on the named connection, which stays open, and returns the reply.
fn send(connection: Str, line: Str) -> Text {
  write_bytes(connection, "{line}\n", 10s).bytes().utf8_lossy().trim_end()
}

test "a confirmed change survives a power failure" {
  with_server(() => {
    expect send("before", "PERFORMER Ann") == "OK"
    power_loss()
    start([])
    expect send("after", "performer ann") == "ERR exists there's already a performer called ann"
  })
}

test "a change that can't be saved is reported, and isn't seen" {
  with_server(() => {
    set_disk_fault(:full)
    expect send("desk", "PERFORMER ann") == "ERR down that wasn't saved"
    expect send("desk", "CAST") == "OK"
    set_disk_fault(:ok)
    expect send("desk", "PERFORMER ann") == "OK"
  })
}

test "a shutdown doesn't wait for an idle console" {
  with_server(() => {
    expect send("desk", "CAST") == "OK"
    since = checkpoint()
    send_sigterm()
    expect since.exit_codes() == [0]
    expect checkpoint().at - since.at < 1000
  })
}
