// Handles one connection: it signs the manager in, and then reads each line and sends its answer.
import net
import tasks
import server/auth_throttle
import server/config
import server/listener
import ./protocol { Command }
import ./reply { Refusal, ok, refusal }
import ./session { Session }

const max_line_size = 8_192
const max_load_size = 32 << 20
const byte_order_mark = "\u{feff}"

pub const options: listener.Options = listener.Options {
  idle_timeout: 60s,  // until the manager has signed in
  request_read_timeout: 60s,
  shutdown_timeout: 4s,
  files_per_connection: 0,
  limits: tasks.Limits { cpu: :per_slice(60s) },  // so that a long search meets its own limit first
}

pub fn handle_connection(edit connection: listener.Connection, managers: config.Tokens) {
  claim before Session.run(running, _) { last sign_in returned name and running.manager == name }

  // A stranger may be speaking some other protocol, so one wrong line closes the connection.
  manager = sign_in(edit connection, managers) catch Refusal(why) {
    return connection.send(why.encode())
  }

  connection.idle_timeout = 30m
  connection.send(ok("signed in as {manager}").encode())
  var current = Session(manager)
  loop {
    line = next_line(edit connection)
    if protocol.is_ignored(line) { continue }
    if line.trim() == "quit" { return connection.send(ok("bye").encode()) }

    // The lines that follow would run one at a time, and so load part of a file.
    if is_mistyped_load(line) {
      why = "load goes on a line by itself, in lower case, so the connection is closing"
      return connection.send(refusal(:syntax, why).encode())
    }

    answer = current.run(read_command(edit connection, line)).encode() catch Refusal(why) {
      why.encode()
    }

    connection.send(answer)
    connection.flush()  // The next command may be slow, and this answer shouldn't wait for it.
  }
}

// The line needn't be UTF-8, since a file's name may not be.
fn is_mistyped_load(line: [u8]) -> Bool {
  line.words().first() is some(word) and word.equals_no_case_ascii("load") and line.trim() != "load"
}

// Leaves out a byte order mark, which doesn't count toward the line's size either.
fn next_line(edit connection: listener.Connection) -> List<u8> {
  connection.mark_idle()  // A shutdown doesn't wait for a connection that is between lines.
  var line = connection.read_line(max_line_size) catch :too_long {
    if not connection.buffered().starts_with(byte_order_mark) { fail listener.EndReason.too_long }
    connection.read_line(byte_order_mark.size + max_line_size)
  }

  if line.starts_with(byte_order_mark) { line.remove_range(0, byte_order_mark.size) }
  line
}

// Reads the rest of the command that begins with this line.
fn read_command(edit connection: listener.Connection, line: [u8]) -> Command {
  if line.trim() != "load" { return protocol.parse(protocol.words_of(line)) }

  // Even a load that's too large is read to its end, or its later lines would run as commands.
  var lines = List<u8>(), size = 0
  loop {
    next = next_line(edit connection)
    if next.trim() == "end" { break }
    size += next.size + 1
    if size <= max_load_size {
      lines.extend(next)
      lines.push('\n')
    }
  }

  if size > max_load_size {
    fail refusal(:full, "a load has at most {max_load_size} bytes")
  }

  :load(lines)
}

// Returns the manager's name.
fn sign_in(edit connection: listener.Connection, managers: config.Tokens) -> Text {
  claim if succeeds {
    last auth_throttle.verify_token_text returned :valid(name) and result == name
  }

  line = next_line(edit connection)
  ["login", token] =
    protocol.words_of(line)[..] else fail refusal(:denied, "begin with: login TOKEN")
  match auth_throttle.verify_token_text(connection.socket, token, managers) {
    :valid(manager) => manager
    :invalid => fail refusal(:denied, "that token isn't known")
    :try_later => fail refusal(:denied, "too many wrong tokens, so try again later")
  }
}

// The listener calls this whenever a connection ends, unless handle_connection returned normally.
pub fn send_goodbye(socket: net.Conn, reason: listener.EndReason) {
  goodbye = match reason {
    :full => refusal(:down, "the server is busy")
    :draining => refusal(:down, "the server is shutting down")
    :idle => refusal(:down, "the connection was idle for too long")
    :too_long => refusal(:syntax, "a line has at most {max_line_size} bytes")
    :stopped(_) | :closed | :aborted => return
  }

  _ = Net.write(socket, goodbye.encode())
}
