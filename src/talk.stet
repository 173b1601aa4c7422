// Handles one connection: it reads each line, carries it out, and sends the reply.
import net
import tasks
import server/listener
import ./protocol
import ./replies
import ./session { Session }

const max_line_size = 16 << 10  // The largest layout takes about 6 KB.

pub const options: listener.Options = listener.Options {
  shutdown_timeout: 4s,
  limits: tasks.Limits { cpu: :per_slice(10s), memory: 16 << 20 },
  files_per_connection: 0,
}

pub fn handle_connection(edit connection: listener.Connection) {
  var session = Session(), line_number = 0
  loop {
    connection.mark_idle()  // A shutdown doesn't wait for a connection that is between lines.
    line = connection.read_line(max_line_size)
    line_number += 1

    // A client streams without waiting for replies. If the server carried on past a refused line,
    // it would score a plate without an exclusion, or by the last layout. So it hangs up.
    reply = session.apply(protocol.parse(line)) catch refusal {
      return connection.send(replies.refusal_line(refusal, line_number))
    }

    if reply is not :nothing { connection.send(replies.text(reply)) }
  }
}

// The listener calls this whenever a connection ends, unless handle_connection returned normally.
pub fn send_goodbye(socket: net.Conn, reason: listener.EndReason) {
  match reason {
    :full => _ = Net.write(socket, "ERROR full the server has no room, so try again later\n")
    :draining | :idle | :too_long | :stopped(_) | :closed | :aborted => {}
  }
}
