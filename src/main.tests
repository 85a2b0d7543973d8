import tasks
import server/scenarios { power_loss, start, write_bytes }
import ./client { Caller, send, with_server }

with scenarios

test "a crash is new only once, even after a power failure" {
  with_server(() => {
    crash = Caller { number: 1 }
    expect crash.report().contains(`"is_new":true`)
    expect crash.report().contains(`"is_new":false`)

    power_loss()
    start([])
    expect crash.report().contains(`"is_new":false`)
  })
}

test "a crash that's reported on several connections at once is new on just one" {
  with_server(() => {
    line = Caller { number: 1 }.report_line()
    replies = simulate(only: [], () => tasks.map_index(3, i => send("try-{i}", line)))
    expect replies.count(reply => reply.contains(`"is_new":true`)) == 1
    expect replies.count(reply => reply.contains(`"is_new":false`)) == 2
  })
}

test "an id can't be used for a different crash" {
  with_server(() => {
    _ = Caller { number: 1 }.report()
    expect Caller { number: 1, version: "2.0" }.report() == "ERR conflict"
  })
}

test "a line that can't be parsed closes the connection, and the lines after it aren't run" {
  with_server(() => {
    crash = Caller { number: 1 }
    for (line, error) in [
      ("HELLO", "unknown"),
      ("REPORT", "bad"),
      (crash.report_line().replace(crash.id(), "1"), "bad"),
      (Caller { number: 1, version: "" }.report_line(), "bad"),
    ] {
      reply = write_bytes(line, "{line}\n{crash.report_line()}\n", 1s)
      expect reply.bytes() == "ERR {error}\n" and reply.is_closed()
    }

    expect crash.report().contains(`"is_new":true`)
  })
}
