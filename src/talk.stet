// Handles one connection: it reads each line, carries it out, and sends the reply.
import net
import tasks
import server/listener
import ./grammar
import ./protocol
import ./refusal { Refusal }
import ./replies
import ./session { Session }

const max_line_size = 16 << 10  // The largest layout takes about 6 KB.

pub const options: listener.Options = listener.Options {
  idle_timeout: 1h,  // An instrument can take many minutes over a plate.
  read_timeout: 60s,
  shutdown_timeout: 4s,
  limits: tasks.Limits { cpu: :per_slice(10s), memory: 16 << 20 },
  files_per_connection: 0,
  memory_per_connection: 1 << 20,  // The largest plate is open, or kept for AMEND.
}

pub fn handle_connection(edit connection: listener.Connection) {
  // **Each line is carried out once, as it was read,** before the next is read, and in one session.
  claim before protocol.parse(line) { last next_line returned read and read == line }
  claim before Session.apply(_, command) {
    last protocol.parse returned parsed and identical(parsed, command)
  }

  claim before next_line(_, _) { Session.apply.calls.size == next_line.calls.size }
  claim Session.new.calls.size <= 1

  // **Nothing is carried out after a refused line,** so no report lacks a reading or an exclusion.
  claim before Session.apply(_, _) {
    next_line never failed and protocol.parse never failed and Session.apply never failed
  }

  // Each reply is sent once, before the next line is read. Only a refused line gets other text.
  claim before listener.Connection.send(_, bytes) {
    (last Session.apply returned reply and bytes == grammar.reply_text(reply))
      or ((next_line failed _ or protocol.parse failed _ or Session.apply failed _)
        and last replies.refusal_line returned line
        and bytes == line)
  }

  claim before next_line(_, _) {
    listener.Connection.send.calls.size
      == Session.apply.calls.count(call => call.result is some(reply) and reply is not :nothing)
  }

  // Unless the connection itself fails, it ends only when the client has been sent a refusal.
  claim if succeeds {
    last replies.refusal_line returned line and listener.Connection.send(bytes: line) returned _
  } else {
    next_line failed listener.EndReason(_) or listener.Connection.send failed _
  }

  // No input is passed over, and nothing else is written.
  claim never uses network.io except [listener.Connection.read_line, listener.Connection.send]
  claim never uses listener.Connection.skip except [listener.Connection.read_line]

  var session = Session(), line_number = 0
  loop {
    connection.mark_idle()  // A shutdown doesn't wait for a connection that is between lines.
    line_number += 1

    // A client streams without waiting for replies. If the server carried on past a refused line,
    // it would score a plate without an exclusion, or by the last layout. So it hangs up.
    reply = session.apply(protocol.parse(next_line(edit connection, session))) catch Refusal(why) {
      return connection.send(replies.refusal_line(why, line_number))
    }

    if reply is not :nothing { connection.send(replies.text(reply)) }

    // A client with a backlog of plates never has to wait, so let the others in between them.
    if reply is :report(_, _) { _ = tasks.yield_now() }
  }
}

fn next_line(edit connection: listener.Connection, session: Session) -> List<u8> {
  // Each line that fits README.md's limit is handed on as it came.
  claim listener.Connection.read_line.calls.size == 1
  claim before listener.Connection.read_line(_, limit) { limit == 16_384 }
  claim if fails { listener.Connection.read_line failed _ }
  claim if succeeds {
    last listener.Connection.read_line returned line and line == result
  }

  // A line that's too long is refused, and so is input that ends with a plate open.
  claim if listener.Connection.read_line failed :too_long { fails Refusal(:too_long) }
  claim if listener.Connection.read_line failed :closed and session.has_open_plate() {
    fails Refusal(:unfinished)
  }

  connection.read_line(max_line_size) catch reason {
    if reason is :too_long { fail Refusal.too_long }

    // A client that has only closed its sending side can still be told that no report is coming.
    is_midway = session.has_open_plate() or connection.buffered_size() > 0
    if reason is :closed and is_midway { fail Refusal.unfinished }
    fail reason
  }
}

// The listener calls this whenever a connection ends, unless handle_connection returned normally.
pub fn send_goodbye(socket: net.Conn, reason: listener.EndReason) {
  line = match reason {
    :full => "ERROR full the server has no room, so try again later\n"
    :idle => "ERROR idle nothing arrived for too long\n"
    :draining => "ERROR stopping the server is shutting down\n"
    :too_long | :stopped(_) | :closed | :aborted => return
  }

  _ = Net.write(socket, line)
}
