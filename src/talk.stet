// Handles one connection: it reads each request, has it carried out, and sends the reply.
import error
import json
import net
import tasks
import server/listener
import ./protocol
import ./rejection { Rejection }
import ./reporting

pub const options: listener.Options = listener.Options {
  shutdown_timeout: 4s,
  request_read_timeout: 10m,
  memory_per_connection: protocol.max_line_size,
  limits: tasks.Limits { cpu: :per_slice(10s), memory: 64 << 20 },
}

pub fn handle_connection(edit connection: listener.Connection) {
  loop {
    connection.mark_idle()  // A shutdown doesn't wait for a connection that is between requests.
    line = connection.read_line(protocol.max_line_size)

    // What follows a line that can't be parsed may be anything, so it mustn't run as commands.
    request = protocol.parse(line) catch reason { return connection.send("ERR {reason.name}\n") }

    respond(edit connection, request) catch e {
      match e {
        Rejection(reason) => connection.send("ERR {reason.name}\n")
        listener.EndReason(reason) => fail reason
        error.Error(failure) => {
          Log.line("can't use the store: {failure}")
          return connection.send("ERR busy\n")
        }
      }
    }
  }
}

fn respond(edit connection: listener.Connection, request: protocol.Request) {
  match request {
    :report(summary) => send_ok(edit connection, reporting.report(summary))
  }
}

fn send_ok(edit connection: listener.Connection, body: any json.Json) {
  connection.send("OK {json.encode(body)}\n")
}

// The listener calls this whenever a connection ends, unless handle_connection returned normally.
pub fn send_goodbye(socket: net.Conn, reason: listener.EndReason) {
  match reason {
    :full | :draining => _ = Net.write(socket, "ERR busy\n")
    :too_long => _ = Net.write(socket, "ERR bad\n")
    :idle | :stopped(_) | :closed | :aborted => {}
  }
}
