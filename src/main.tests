// Tests of the server as a whole: its connections, its disk and its shutdown.
import server/scenarios { checkpoint, power_loss, send_sigterm, set_disk_fault, start, write_bytes }
import ./console { ask, run_all }

with scenarios

fn with_server(scenario: fn()) { scenarios.run(main, settings: console.settings, scenario) }

test "an acknowledged change survives a power failure" {
  with_server(() => {
    run_all("before", ["district a ann 5", "district b bo 7", "district a ann 6"])
    power_loss()
    start([])
    expect ask("after", "territories") == "  ann 6\n  bo 7\nok 2 territories"
  })
}

test "a change that can't be saved is refused, and isn't seen" {
  with_server(() => {
    set_disk_fault(:full)
    expect ask("max", "district a ann 5") == "error down: the change couldn't be saved"
    expect ask("max", "territories") == "ok 0 territories"
  })
}

test "a line that's too long closes the connection" {
  with_server(() => {
    reply = write_bytes("max", "x".repeat(9_000), 10s)
    expect reply.bytes() == "error syntax: a line has at most 8192 bytes\n"
    expect reply.is_closed()
  })
}

test "a shutdown doesn't wait for an idle client" {
  with_server(() => {
    run_all("max", ["territories"])
    since = checkpoint()
    send_sigterm()
    expect since.exit_codes() == [0]
    expect checkpoint().at - since.at < 1000
  })
}
