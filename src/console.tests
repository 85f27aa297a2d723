// Helpers for the tests that run the real main on a simulated network, disk and clock.
import server/scenarios { power_loss, start, write_bytes_until }
import ./main

// Starts the server, and signs in on a connection called "max".
pub fn with_server(scenario: fn()) {
  managers = "MANAGERS=max:token-for-max-0123,sue:token-for-sue-0123,maxine:token-for-maxine-0123"
  scenarios.run(main.main, settings: ["--listen", "127.0.0.1:8090", managers], () => {
    sign_in("max", "max")
    scenario()
  })
}

// The same, with the demo's region loaded. Its file has a picture of the map.
pub fn with_region(scenario: fn()) {
  with_server(() => {
    expect ask("max", region.utf8_lossy()) == "ok loaded 27 edits"
    scenario()
  })
}

const region: [u8] = embed "../demo/region.txt"

// Four districts that all border each other, and one customer. Max and Sue are both signed in.
pub fn with_small_map(scenario: fn()) {
  with_server(() => {
    sign_in("sue", "sue")
    run_all("max", [
      "district a ann 10",
      "district b bo 10 a",
      "district c cy 10 a b",
      "district x ann 5 a b c",
      "customer k x 100",
    ])
    scenario()
  })
}

// Sends a command on the named connection, which stays open. Returns the whole answer, or "" if
// there was none.
pub fn ask(connection: Str, command: Str) -> Text {
  reply = write_bytes_until(connection, "{command}\n", 10s, so_far => is_whole(so_far.bytes()))
  reply.bytes().utf8_lossy().trim_end()
}

fn is_whole(answer: [u8]) -> Bool {
  answer.ends_with("\n") and answer.split('\n').any(line => line.size > 0 and line[0] != ' ')
}

// Sends commands that all have to succeed.
pub fn run_all(connection: Str, commands: [Str]) {
  for command in commands {
    answer = ask(connection, command)
    expect (command, answer.lines().last()?.first_bytes(3) else "") == (command, "ok ")
  }
}

pub fn sign_in(connection: Str, manager: Str) {
  expect ask(connection, "login token-for-{manager}-0123") == "ok signed in as {manager}"
}

// Cuts the server's power, starts it again, and signs in on a new connection.
pub fn restart_and_sign_in(connection: Str, manager: Str) {
  power_loss()
  start([])
  sign_in(connection, manager)
}

// Makes these steps in a draft called e, and reviews and confirms it.
pub fn confirm_steps(connection: Str, steps: [Str]) {
  run_all(connection, ["draft e"])
  run_all(connection, steps)
  run_all(connection, ["review", "confirm"])
}

// Five districts in a ring, and a key account that has a shop in each of the three territories.
pub const ring: List<Str> = [
  "district a ann 10",
  "district b ann 10 a",
  "district c bo 10 b",
  "district d cy 10 c",
  "district e cy 12 d a",
  "account mart bo 4",
  "customer m1 a 100 mart",
  "customer m2 c 50 mart",
  "customer m3 d 300 mart",
  "customer p b 20",
  "customer q d 7",
  "customer r c 3",
]

// Loads that map. Max and Sue are both signed in.
pub fn with_ring(scenario: fn()) {
  with_server(() => {
    sign_in("sue", "sue")
    expect ask("max", load_of(ring)) == "ok loaded 12 edits"
    scenario()
  })
}

pub fn load_of(lines: [Str]) -> Text { "load\n{lines.join("\n")}\nend" }

pub fn owner_of(district: Str) -> Text {
  summary = ask("max", "show district {district}").lines().last() else ""
  summary.words().list()[4].trim_suffix(",")
}

pub fn contact_of(customer: Str) -> Text {
  ask("max", "show customer {customer}").lines()[1].words().list()[2]
}
