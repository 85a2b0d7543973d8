import tasks
import server/scenarios {
  checkpoint, count_files_containing, move_clock, power_loss, send_sigterm, start, wait,
  write_bytes,
}
import ./client { ask, Caller, fetch, heap, samples_of, send, threads, with_server }

with scenarios

test "a crash is new only once, even after a power failure" {
  with_server(() => {
    crash = Caller { number: 1 }
    expect crash.report().contains(`"is_new":true`)
    expect crash.report().contains(`"is_new":false`)

    power_loss()
    start([])
    expect crash.report().contains(`"is_new":false`)
  })
}

test "a crash that's reported on several connections at once is new on just one" {
  with_server(() => {
    line = Caller { number: 1 }.report_line()
    replies = simulate(only: [], () => tasks.map_index(3, i => send("try-{i}", line)))
    expect replies.count(reply => reply.contains(`"is_new":true`)) == 1
    expect replies.count(reply => reply.contains(`"is_new":false`)) == 2
  })
}

test "an id can't be used for a different crash" {
  with_server(() => {
    _ = Caller { number: 1 }.report()
    expect Caller { number: 1, version: "2.0" }.report() == "ERR conflict"
  })
}

test "a line that can't be parsed closes the connection, and the lines after it aren't run" {
  with_server(() => {
    crash = Caller { number: 1 }
    for (line, error) in [
      ("HELLO", "unknown"),
      ("REPORT", "bad"),
      (crash.report_line().replace(crash.id(), "1"), "bad"),
      (Caller { number: 1, version: "" }.report_line(), "bad"),
    ] {
      reply = write_bytes(line, "{line}\n{crash.report_line()}\n", 1s)
      expect reply.bytes() == "ERR {error}\n" and reply.is_closed()
    }

    expect crash.report().contains(`"is_new":true`)
  })
}

// The caller's report, with spaces inside its JSON to make it this long.
fn padded_report(caller: Caller, size: Int) -> Text {
  line = caller.report_line()
  line.replace("REPORT \{", "REPORT \{{" ".repeat(size - line.size)}")
}

test "a line may have 256 KiB, and a longer one closes the connection and isn't counted" {
  with_server(() => {
    expect send("longest", padded_report(Caller { number: 1 }, 262_144)).starts_with("OK")

    refused = Caller { number: 2 }
    reply = write_bytes("too long", "{padded_report(refused, 262_145)}\n", 1s)
    expect reply.bytes() == "ERR bad\n" and reply.is_closed()
    expect ask("GROUPS").contains(`"crashes":1,`) and refused.verdict().is_new
  })
}

test "a line that isn't UTF-8 is an unknown command" {
  with_server(() => {
    reply = write_bytes("caller", concat(["REPORT ", [0xFF], "\n"]), 1s)
    expect reply.bytes() == "ERR unknown\n" and reply.is_closed()
  })
}

test "requests may be sent at once, and may end in CRLF" {
  with_server(() => {
    reply = write_bytes("ann", "AUTH {client.token}\r\nGROUPS\r\n", 1s)
    expect reply.bytes() == "OK \{}\nOK \{\"items\":[]}\n"
  })
}

test "a developer's word may have 1,024 bytes, and a longer one closes the connection" {
  with_server(() => {
    client.sign_in("ann")
    longest = write_bytes("ann", "SAMPLES {"x".repeat(1_024)}\n", 1s)
    expect longest.bytes() == "ERR missing\n" and not longest.is_closed()

    too_long = write_bytes("ann", "SAMPLES {"x".repeat(1_025)}\n", 1s)
    expect too_long.bytes() == "ERR bad\n" and too_long.is_closed()
  })
}

// Expects that the caller's group has just one sample, which is this caller's whole dump.
fn expect_complete_sample_of(caller: Caller) {
  [line] = samples_of(caller.group()).finished else panic("there should be one sample")
  for name in ["threads", "heap"] {
    expect fetch(caller.group(), line.sample, name) == caller.bytes_of(name)
  }
}

// This runs many times, with a crash, a power loss, a full disk or a failed sync at each write.
test "whatever fails, a crash is counted once, confirmed pieces are kept, and the dump is exact" {
  with_server(() => {
    caller = Caller { number: 1 }
    replies = simulate(() => [caller.report(), caller.send_piece(threads), caller.send_piece(heap)])

    verdict = caller.verdict()
    if replies[0].starts_with("OK") { expect not verdict.is_new }
    if replies[1].starts_with("OK") { expect not verdict.sections.has("threads") }
    if replies[2].starts_with("OK") { expect verdict.want == :nothing }

    wait(5s)  // A piece whose connection was reset may still be on its way to the disk.
    _ = caller.upload()
    power_loss()
    start([])
    expect ask("GROUPS").contains(`"crashes":1,`)
    expect_complete_sample_of(caller)
  })
}

test "whatever fails, a caller that's sent away has no place kept for it" {
  with_server(() => {
    caller = Caller { number: 1 }
    reply = simulate(() => caller.report())
    if reply.starts_with("OK") {
      expect samples_of(caller.group()).promised == if reply.contains("nothing") { 0 } else { 1 }
    }
  })
}

test "a piece that's sent again after its sync failed survives a power failure" {
  with_server(() => {
    caller = Caller { number: 1 }
    faults = "error(Disk.sync_yielding, 5, failed(other)), restart(after_failed_sync, 1)"
    simulate(replay: faults, () => {
      _ = caller.report()
      for piece in [threads, heap] { _ = caller.send_piece(piece) }
    })

    expect caller.verdict().next == heap
    expect caller.send_piece(heap).starts_with("OK")
    power_loss()
    start([])
    expect_complete_sample_of(caller)
  })
}

test "whatever fails while room is made, the first sample stays, and no file is left behind" {
  with_server(settings: ["--allowance", "2", "--patience", "10s"], () => {
    (kept, removed) = (Caller { number: 1 }, Caller { number: 2, version: "2.0" })
    quitter = Caller { number: 3, version: "3.0" }
    for caller in [kept, removed] { _ = caller.upload() }
    move_clock(24h)

    simulate(() => {
      _ = quitter.report()
      _ = quitter.send_piece(threads)
      wait(12s)
    })

    expect quitter.verdict().want == :everything
    wait(2m)
    expect samples_of(kept.group()).promised == 0
    expect_complete_sample_of(kept)
    expect count_files_containing("<threads of 2>") + count_files_containing("<threads of 3>") == 0
  })
}

test "a shutdown doesn't wait for an idle caller, and an upload goes on after it" {
  with_server(() => {
    caller = Caller { number: 1 }
    _ = write_bytes("idle", "{caller.report_line()}\n", 1s)
    _ = caller.send_piece(threads)

    since = checkpoint()
    send_sigterm()
    expect since.exit_codes() == [0] and checkpoint().at - since.at < 1000

    start([])
    expect caller.verdict().next == heap
  })
}
