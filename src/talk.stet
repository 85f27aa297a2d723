// Handles one connection: it reads each line, and sends the answer.
import net
import server/listener
import ./protocol
import ./reply { Refusal, refusal }
import ./session

const max_line_size = 8_192

pub const options: listener.Options = listener.Options {
  idle_timeout: 30m,
  shutdown_timeout: 4s,
  files_per_connection: 0,
}

pub fn handle_connection(edit connection: listener.Connection) {
  loop {
    connection.mark_idle()  // A shutdown doesn't wait for a connection that is between requests.
    line = connection.read_line(max_line_size)
    answer = session.run(protocol.parse(decode(line))).encode() catch Refusal(why) { why.encode() }
    connection.send(answer)
  }
}

fn decode(line: [u8]) -> Str {
  line.utf8() else fail refusal(:syntax, "the line isn't UTF-8")
}

// The listener calls this whenever a connection ends, unless handle_connection returned normally.
pub fn send_goodbye(socket: net.Conn, reason: listener.EndReason) {
  goodbye = match reason {
    :full => refusal(:down, "the server is busy")
    :draining => refusal(:down, "the server is shutting down")
    :idle => refusal(:down, "the connection was idle for too long")
    :too_long => refusal(:syntax, "a line has at most {max_line_size} bytes")
    :stopped(_) | :closed | :aborted => return
  }

  _ = Net.write(socket, goodbye.encode())
}
