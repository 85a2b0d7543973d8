// Scenes whose data was saved by a server that grouped crashes differently.
import json
import server/rules
import server/saved_state
import server/saved_state_disk
import server/scenarios { kill, start, wait }
import ./archive { Policy, Search }
import ./client {
  ask, Caller, fetch, large_heap_end, large_heap_start, large_threads, listed_groups, samples_of,
  with_program,
}
import ./counts { Crash }
import ./crash_paths { abort_path }
import ./main
import ./signature { GroupId, Signature }
import ./state { database }
import ./summary { Summary }

with scenarios

// That server knew no handlers, and took the five innermost frames as they were spelled.
fn old_signature(caller: Caller) -> Signature {
  Signature { functions: caller.stack.first_items(5) }
}

fn save_old_reports(callers: [Caller]) {
  policy = Policy { allowance: 8, patience: 1m, space: 1 << 30, max_dump: 1 << 30 }
  with saved_state.Store = saved_state_disk.open_in(database, "data") {
    database.upkeep().run(() => {
      for caller in callers {
        summary = json.decode<Summary>(caller.report_line().trim_prefix("REPORT "))
        signature = old_signature(caller)
        crash = Crash { ..Crash(summary), signature, group: signature.group() }
        database.change(rules.no_caller(), (state, tx) => {
          _ = state.counts.add(crash, tx.now)
          _ = state.archive.offer(edit tx, policy, crash, summary.dump(), none, Search.long)
        })
      }
    })
  }
}

// Runs today's server, on the data that the old one saved for these callers' reports.
fn with_old_reports(callers: [Caller], scene: fn()) {
  with_program(() => {
    save_old_reports(callers) catch e { panic("the old data wasn't saved: {e}") }
    main.main()
  }, scene)
}

test "a counted crash that starts its upload again gives its sample to the group that it's in" {
  caller = Caller { number: 1, stack: ["abort", "draw", "main"] }
  group = old_signature(caller).group()
  with_old_reports([caller], () => {
    wait(2m)
    expect samples_of(group).promised == 0
    expect caller.upload() == :everything

    [line] = listed_groups() else panic("there should be one group")
    expect line.group == group and line.tally.value.crashes == 1
    sample = line.representative else panic("the group should have the sample")
    expect fetch(group, sample, "heap") == caller.bytes_of("heap")
    expect caller.verdict().group == group
  })
}

test "two bugs that were counted in one group stay there, and new crashes of them don't join it" {
  stack = abort_path + ["parse_config", "load", "main"]
  first = Caller { number: 1, version: "2.0", stack, threads_size: 0, heap_size: 2 << 20 }
  second = Caller { ..first, number: 2, stack: abort_path + ["draw_glyph", "paint", "main"] }
  group = GroupId("eb9400088613fda205f31139f40a2575")  // The id that a real old server gave them.
  with_old_reports([first, second], () => {
    expect first.send_piece(large_heap_start).starts_with("OK")

    resumed = first.verdict()
    expect resumed.group == group and not resumed.is_new and resumed.next == large_heap_end
    expect first.send_piece(large_heap_end) == `OK {"is_done":true}`
    [finished] = samples_of(group).finished else panic("there should be one sample")
    expect fetch(group, finished.sample, "heap") == first.bytes_of("heap")

    declined = second.verdict()
    expect declined.group == group and not declined.is_new and declined.want == :nothing
    expect listed_groups().map(line => (line.group, line.tally.value.crashes)) == [(group, 2)]

    fresh = Caller { ..second, number: 3 }.verdict()
    expect fresh.group != group and fresh.want == :everything
  })
}

test "a crash that was named with its offset finishes its upload there, and new ones go elsewhere" {
  stack: List<Text> = ["draw + 120"]
  caller = Caller { number: 1, version: "2.0", stack }.with_large_dump()
  group = old_signature(caller).group()
  with_old_reports([caller], () => {
    expect caller.send_piece(large_threads).starts_with("OK")
    kill()
    start([])

    resumed = caller.verdict()
    expect resumed.group == group and not resumed.is_new
    expect resumed.next == large_heap_start
    expect caller.upload() == :everything
    [finished] = samples_of(group).finished else panic("there should be one sample")
    expect fetch(group, finished.sample, "heap") == caller.bytes_of("heap")

    fresh = Caller { ..caller, number: 2 }.verdict()
    lines = listed_groups().map(line => (line.group, line.functions, line.tally.value.crashes))
    expect lines.size == 2
      and lines.has((group, stack, 1))
      and lines.has((fresh.group, ["draw"], 1))
  })
}

test "a crash that was named with its module stays in that group, and new ones go elsewhere" {
  caller = Caller { number: 1, stack: ["db-operator!reconcile"] }
  with_old_reports([caller], () => {
    expect caller.verdict().group == old_signature(caller).group()
    _ = Caller { ..caller, number: 2 }.report()
    expect listed_groups().map(line => "{line.functions[0]} {line.tally.value.crashes}").sorted()
      == ["db-operator!reconcile 1", "reconcile 1"]
  })
}

test "a crash that was grouped differently goes by the mark of the group that it's counted in" {
  caller = Caller { number: 1, stack: ["abort", "draw", "main"] }
  with_old_reports([caller], () => {
    expect ask("FIXED {old_signature(caller).group()} 2.0") == "OK \{}"
    wait(2m)
    expect caller.verdict().want == :nothing
    expect Caller { ..caller, number: 2 }.verdict().want == :everything
  })
}
