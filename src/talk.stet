// Handles one connection: it signs the manager in, and then reads each line and sends its answer.
import net
import server/auth_throttle
import server/config
import server/listener
import ./protocol
import ./reply { Refusal, ok, refusal }
import ./session

const max_line_size = 8_192

pub const options: listener.Options = listener.Options {
  idle_timeout: 60s,  // until the manager has signed in
  request_read_timeout: 60s,
  shutdown_timeout: 4s,
  files_per_connection: 0,
}

pub fn handle_connection(edit connection: listener.Connection, managers: config.Tokens) {
  claim before session.run(_) { sign_in returned _ }

  connection.mark_idle()  // A shutdown doesn't wait for a connection that is between requests.

  // A stranger may be speaking some other protocol, so one wrong line closes the connection.
  manager = sign_in(edit connection, managers) catch Refusal(why) {
    return connection.send(why.encode())
  }

  connection.idle_timeout = 30m
  connection.send(ok("signed in as {manager}").encode())
  loop {
    connection.mark_idle()
    line = connection.read_line(max_line_size)
    if line.trim() == "quit" { return connection.send(ok("bye").encode()) }
    answer = session.run(protocol.parse(decode(line))).encode() catch Refusal(why) { why.encode() }
    connection.send(answer)
  }
}

// Returns the manager's name.
fn sign_in(edit connection: listener.Connection, managers: config.Tokens) -> Text {
  claim if succeeds { auth_throttle.verify_token_text returned :valid(_) }

  line = connection.read_line(max_line_size)
  ["login", token] =
    decode(line).words().list()[..] else fail refusal(:denied, "begin with: login TOKEN")
  match auth_throttle.verify_token_text(connection.socket, token, managers) {
    :valid(manager) => manager
    :invalid => fail refusal(:denied, "that token isn't known")
    :try_later => fail refusal(:denied, "too many wrong tokens, so try again later")
  }
}

fn decode(line: [u8]) -> Str {
  line.utf8() else fail refusal(:syntax, "the line isn't UTF-8")
}

// The listener calls this whenever a connection ends, unless handle_connection returned normally.
pub fn send_goodbye(socket: net.Conn, reason: listener.EndReason) {
  goodbye = match reason {
    :full => refusal(:down, "the server is busy")
    :draining => refusal(:down, "the server is shutting down")
    :idle => refusal(:down, "the connection was idle for too long")
    :too_long => refusal(:syntax, "a line has at most {max_line_size} bytes")
    :stopped(_) | :closed | :aborted => return
  }

  _ = Net.write(socket, goodbye.encode())
}
