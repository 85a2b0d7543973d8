import server/rules
import server/saved_state
import server/saved_state_disk
import server/scenarios { checkpoint, kill, start, wait }
import ./client { Caller, fetch, finished_samples, heap, threads, with_program }
import ./main

with scenarios

// Does what a slip in making room might: it asks for the files of samples that are still listed to
// go.
fn ask_to_remove_every_file() {
  with saved_state.Store = saved_state_disk.open_in(database, "data") {
    database.upkeep().run(() => {
      database.change(rules.no_caller(), (state, tx) => {
        for collection in state.archive.collections.all().values() {
          for sample in collection.samples() { dump_files.remove_later(edit tx, sample) }
        }
      })
    })
  }
}

fn main_after_slip() -> u8 {
  ask_to_remove_every_file() catch e { panic("the removals weren't saved: {e}") }
  main.main()
}

test "a listed sample's file stays, finished or not, even if a change asks for it to go" {
  with_program(main_after_slip, () => {
    (finished, halfway) = (Caller { number: 1 }, Caller { number: 2, version: "2.0" })
    _ = finished.upload()
    _ = halfway.report()
    _ = halfway.send_piece(threads)

    since = checkpoint()
    kill()
    start([])
    wait(5s)
    expect since.was_logged("is still listed")
    expect halfway.send_piece(heap).starts_with("OK")

    for index, caller in [finished, halfway] {
      sample = finished_samples(caller.group())[index]
      expect fetch(caller.group(), sample, "threads") == caller.bytes_of("threads")
    }
  })
}
