// Tests of the server as a whole: its connections, its disk and its shutdown.
import server/scenarios { checkpoint, send_sigterm, set_disk_fault, write_bytes }
import ./console { ask, restart_and_sign_in, run_all, with_server, with_small_map }

with scenarios

test "a stranger is turned away at the first line, and the lines after it aren't run" {
  with_server(() => {
    (line, why) = each(
      ("territories", "begin with: login TOKEN"),
      ("login", "begin with: login TOKEN"),
      ("login token-for-eve-0123", "that token isn't known"),
    )
    reply = write_bytes("eve", "{line}\ndistrict a eve 1\n", 10s)
    expect reply.bytes() == "error denied: {why}\n"
    expect reply.is_closed()
    expect ask("max", "territories") == "ok 0 territories, fair share 0, imbalance 0"
  })
}

test "a manager's typo leaves the connection open, and quit closes it" {
  with_server(() => {
    expect ask("max", "terrytories").starts_with("error syntax: ")
    reply = write_bytes("max", "quit\r\n", 10s)
    expect reply.bytes() == "ok bye\n"
    expect reply.is_closed()
  })
}

test "an acknowledged change survives a power failure" {
  with_server(() => {
    run_all("max", ["district a ann 5", "district b bo 7", "district a ann 6"])
    restart_and_sign_in("after", "sue")
    expect ask("after", "territories") == """
        territory  districts  revenue  workload  gap
        ann                1     0.00         6    0
        bo                 1     0.00         7   +1
      ok 2 territories, fair share 6, imbalance 1
      """
  })
}

test "a change that can't be saved is refused, and isn't seen" {
  with_server(() => {
    set_disk_fault(:full)
    expect ask("max", "district a ann 5") == "error down: the change couldn't be saved"
    expect ask("max", "territories") == "ok 0 territories, fair share 0, imbalance 0"
  })
}

test "a line that's too long closes the connection" {
  with_server(() => {
    reply = write_bytes("max", "x".repeat(9_000), 10s)
    expect reply.bytes() == "error syntax: a line has at most 8192 bytes\n"
    expect reply.is_closed()
  })
}

test "a shutdown doesn't wait for an idle client" {
  with_server(() => {
    since = checkpoint()
    send_sigterm()
    expect since.exit_codes() == [0]
    expect checkpoint().at - since.at < 1000
  })
}

test "a line that isn't UTF-8, or a number that's too large, is refused" {
  with_server(() => {
    expect write_bytes("max", [0xff, '\n'], 10s).bytes() == "error syntax: the line isn't UTF-8\n"
    expect ask("max", "handovers 9223372036854775808")
      == "error syntax: that isn't a whole number, or is too large"
  })
}

const mark = "\u{feff}"  // a byte order mark, which is EF BB BF

const bad_load =
  "error syntax: load goes on a line by itself, in lower case, so the connection is closing\n"

// Sends all of the text at once, and returns every answer to it.
fn send_file(text: [u8]) -> Text { write_bytes("max", text, 10s).bytes().utf8_lossy() }

fn revenue_of_k() -> Text { ask("sue", "show customer k").words().last() else "" }

test "a file that begins with a byte order mark is loaded whole or not at all" {
  with_small_map(() => {
    expect send_file("{mark}load\ncustomer k x 999\ncustomer z nowhere 5\nend\n")
      == "error missing: line 2: there's no district called nowhere, so nothing is loaded\n"
    expect revenue_of_k() == "100.00"
    expect send_file("{mark}load\ncustomer k x 999\nend\n") == "ok loaded 1 edit\n"
    expect revenue_of_k() == "999.00"
  })
}

test "a mistyped load closes the connection, and the lines after it aren't run" {
  with_small_map(() => {
    line = each("load region.txt", "LOAD")
    reply = write_bytes("max", "{line}\ncustomer k x 888\nend\n", 10s)
    expect reply.bytes() == bad_load
    expect reply.is_closed()
    expect revenue_of_k() == "100.00"
  })
}

test "however its load line is written, a file gets one answer, and is loaded whole or not at all" {
  set_time_limit(120s)
  start = each("", mark, " \t", "{mark} ")
  word = each("load", "Load", "lOaD", "LOAD")
  rest: List<u8> =
    each([], ['\r'], [' ', '\t'], copy " a.txt".bytes, copy "\t# all".bytes, [' ', 0xe9])
  has_fault = each(true, false)
  with_small_map(() => {
    fault = if has_fault { "customer z nowhere 5\n" } else { "" }
    answers = send_file(concat([start, word, rest, "\ncustomer k x 888\n{fault}end\n"]))
    is_correct = word == "load" and rest.trim().is_empty()
    expect revenue_of_k() == if is_correct and not has_fault { "888.00" } else { "100.00" }
    expect answers.lines().size == 1
    expect (answers == bad_load) == not is_correct
  })
}

// Each kind of line that a connection reads, and then the longest one and one that's too long.
fn every_kind_of_line() -> List<Text> {
  [
    "login token-for-max-0123",
    "",
    "# a comment",
    "load",
    "# another",
    "district a ann 1",
    "end",
    "territories".pad_end(8_192),
    "lode",
    each("quit", "territories".pad_end(8_193)),
  ]
}

test "a byte order mark makes no difference at the start of any line" {
  lines = every_kind_of_line()
  var marked = copy lines
  marked[each(0..lines.size)].insert(0, mark)
  expect answers_to(marked) == answers_to(lines)
}

fn answers_to(lines: [Text]) -> Text {
  var answers = ""
  with_server(() => {
    answers = write_bytes("other", "{lines.join("\n")}\n", 10s).bytes().utf8_lossy()
  })

  answers
}

test "only a first word of load closes the connection, and not inside a load" {
  with_small_map(() => {
    for line in ["lode", "loads", "load,", "please load"] {
      expect ask("max", line) == "error syntax: that isn't a command; try help"
    }

    expect ask("max", "load\nLOAD\nend")
      == "error syntax: line 1: that isn't an edit of the map, so nothing is loaded"
    run_all("max", ["draft load"])
  })
}

test "a load inside a load ends at the first end, and the lines after it run one at a time" {
  with_small_map(() => {
    expect send_file("load\nload\ncustomer k x 6\nend\ncustomer k x 7\nend\n") == """
      error syntax: line 1: that isn't an edit of the map, so nothing is loaded
      ok the map is updated
      error syntax: that isn't a command; try help

      """
    expect revenue_of_k() == "7.00"
  })
}

test "a last line with no newline is dropped" {
  with_small_map(() => {
    expect send_file("load\ncustomer k x 5\nend") == ""
    scenarios.close("max")
    scenarios.wait(1s)
    expect revenue_of_k() == "100.00"
  })
}
