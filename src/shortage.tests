// Scenes in which a search finds room, but its plan can't be saved. A scene has no limit on memory,
// so a small limit on one change's size stands in for it.
import sim
import tasks
import server/config
import server/listener
import server/saved_state
import server/saved_state_disk
import server/scenarios { checkpoint }
import /test/support/wire { report_line, unsent_section }
import ./archive { Policy }
import ./client { body_of, Caller, listed_groups, send, with_program }
import ./dump_files { DumpFiles }
import ./reporting { Verdict, Want }
import ./state { database }
import ./talk

with scenarios

const mib = 1 << 20
const group_count = 40

// It can save the removal of 12 groups' spare samples in one change, but not of 30.
fn serve() {
  policy = Policy { allowance: 8, patience: 1h, space: 2 * group_count * mib, max_dump: 1 << 30 }
  tokens = config.tokens_from_env("TOKENS")
  options = saved_state.Options { max_change_bytes: 20_000 }
  with saved_state.Store = saved_state_disk.open_in(database, "data", options) {
    setup = talk.Setup { policy, tokens, files: DumpFiles.open("data") }
    database.upkeep().run(() => {
      _ = listener.serve(
        "127.0.0.1",
        8090,
        talk.options,
        port => Console.line("listening on 127.0.0.1:{port}"),
        connection => talk.handle_connection(edit connection, setup),
        talk.send_goodbye,
      )
    })
  }
}

// Fills the space with groups that each have 1 MiB to spare.
fn with_full_archive(scene: fn()) {
  with_program(
    () => {
      serve() catch e { panic("the server didn't start: {e}") }
      0
    },
    () => {
      for number in 0..2 * group_count {
        caller = Caller { number: 1_000 + number, stack: ["f{number / 2}"] }
        expect Caller { ..caller, heap_size: if number % 2 == 0 { 1 } else { 0 } }.upload()
          != :nothing
      }

      scene()
    },
  )
}

fn want_for(number: Int, function: Str, heap_mib: Int) -> Want {
  line = report_line(number, [function], [unsent_section("heap", heap_mib * mib)])
  verdict = body_of<Verdict>(send("{number}", line))
  expect verdict.is_new
  verdict.want
}

test "making room fails just once for dumps of like size, however their callers arrive" {
  (max_tasks, bug_count) = (each(12, 3, 1), each(1, 12))
  with_full_archive(() => {
    since = checkpoint()
    simulate(only: [], () => {
      wanted = tasks.map_index(12, max_tasks, number => {
        want_for(number, "bad {number % bug_count}", 30 + Sim.below(11))
      })

      expect wanted.all(want => want == :nothing)
    })

    expect since.log_lines().count(line => line.contains("can't save a decision")) == 1
    expect listed_groups().sum(line => line.tally.value.crashes) == 2 * group_count + 12
    expect want_for(99, "small", 2) == :everything
  })
}

test "dumps that arrive at once all get room, if it can be saved" {
  with_full_archive(() => {
    wanted = simulate(only: [], () => {
      tasks.map_index(4, number => want_for(number, "bug {number}", [12, 12, 12, 2][number]))
    })

    expect wanted.all(want => want == :everything)
  })
}
