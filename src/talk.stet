// Handles one connection: it reads each request, has it carried out, and sends the reply.
import error
import io
import json
import net
import tasks
import server/config
import server/listener
import ./archive { Policy }
import ./browsing { Developer }
import ./collection { SampleId }
import ./dump_files { Download, DumpFiles }
import ./protocol
import ./rejection { Rejection }
import ./reporting

pub const options: listener.Options = listener.Options {
  shutdown_timeout: 4s,
  request_read_timeout: 10m,
  memory_per_connection: protocol.max_line_size,
  limits: tasks.Limits { cpu: :per_slice(10s), memory: 64 << 20 },
}

// What main reads at startup.
pub data Setup { policy: Policy, tokens: config.Tokens, files: DumpFiles }

pub fn handle_connection(edit connection: listener.Connection, setup: Setup) {
  var developer: Developer? = none
  loop {
    connection.mark_idle()  // A shutdown doesn't wait for a connection that is between requests.
    line = connection.read_line(protocol.max_line_size)
    rejection = {
      respond(edit connection, protocol.parse(line), edit developer, setup)
      continue
    } catch e {
      match e {
        Rejection(reason) => reason
        listener.EndReason(reason) => fail reason
        io.Error(failure) => {
          Log.line("can't use a dump's file: {failure}")
          Rejection.busy
        }
        error.Error(failure) => {
          Log.line("can't use the store: {failure}")
          Rejection.busy
        }
      }
    }

    connection.send("ERR {rejection.name}\n")
    if rejection.ends_connection { return }
  }
}

fn respond(
  edit connection: listener.Connection,
  request: protocol.Request,
  edit developer: Developer?,
  setup: Setup,
) {
  match request {
    :report(summary) => send_ok(edit connection, reporting.report(setup.policy, summary))
    :piece(header) => {
      bytes = connection.read_exact(header.piece.size)
      send_ok(edit connection, reporting.receive_piece(setup.policy, setup.files, header, bytes))
    }
    :sign_in(token) => {
      developer = browsing.sign_in(connection.socket, token, setup.tokens)
      send_ok(edit connection, Done {})
    }
    :from_developer(wanted) =>
      respond_to_developer(edit connection, developer else fail Rejection.denied, wanted, setup)
  }
}

fn respond_to_developer(
  edit connection: listener.Connection,
  developer: Developer,
  request: protocol.DeveloperRequest,
  setup: Setup,
) {
  match request {
    :groups(cursor) => send_ok(edit connection, browsing.list_groups(developer, cursor))
    :top(filter, after) => send_ok(edit connection, browsing.list_top(developer, filter, after))
    :builds(group, cursor) =>
      send_ok(edit connection, browsing.list_builds(developer, group, cursor))
    :samples(group) =>
      send_ok(edit connection, browsing.list_samples(developer, setup.policy, group))
    :fetch(fetch) =>
      send_download(edit connection, browsing.start_download(developer, setup.files, fetch))
    :delete(group, sample) => {
      browsing.delete_sample(developer, group, sample)
      send_ok(edit connection, Done {})
    }
    :allow(group, allowance) => {
      removed = browsing.set_allowance(developer, group, allowance) catch error.Error(failure) {
        if failure.had_no_effect() { fail failure }

        // An ERR line would say that no sample has gone.
        Log.line("can't tell how an ALLOW ended: {failure}")
        fail listener.EndReason.aborted
      }

      send_ok(edit connection, Allowed { removed: if removed.is_empty() { none } else { removed } })
    }
    :mark(group, fixed_in) => {
      browsing.set_mark(developer, group, fixed_in)
      send_ok(edit connection, Done {})
    }
  }
}

data Done is json.Json {}
data Allowed is json.Json { removed: List<SampleId>? }
data DownloadHeader is json.Json { size: Int }

fn send_download(edit connection: listener.Connection, take download: Download) {
  send_ok(edit connection, DownloadHeader { size: download.remaining })
  while download.remaining > 0 {
    chunk = download.next_chunk() catch failure {
      // An ERR line would now be taken for part of the dump.
      Log.line("can't read a dump: {failure}")
      fail listener.EndReason.aborted
    }

    connection.send(chunk)
  }
}

fn send_ok(edit connection: listener.Connection, body: any json.Json) {
  connection.send("OK {json.encode(body)}\n")
}

// The listener calls this whenever a connection ends, unless handle_connection returned normally.
pub fn send_goodbye(socket: net.Conn, reason: listener.EndReason) {
  match reason {
    :full | :draining => _ = Net.write(socket, "ERR busy\n")
    :too_long => _ = Net.write(socket, "ERR bad\n")
    :idle | :stopped(_) | :closed | :aborted => {}
  }
}
