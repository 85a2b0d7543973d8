// Tries the built server on reports for which making room would take too much memory.
import tasks
import ./support/trial { check, mib, report, with_connection, with_server }
import ./support/wire { Section, unsent_section }

const group_count = 200

fn main() {
  options: List<Text> = ["--data", "crowded", "--space-mib", "{group_count * 8}"]
  with_server(options, () => {
    _ = tasks.map_index(group_count, max_tasks: 8, group => fill_group(group))

    // This dump needs every group's spare sample.
    dump: List<Section> = [unsent_section("heap", group_count * mib)]
    check_counted_and_declined(group_count * 8, dump)

    // If each of these had the archive searched, they would take a minute.
    started = Clock.monotonic()
    _ = tasks.map_index(200, number => report(group_count * 8 + 1 + number, ["new"], dump))
    check(Clock.monotonic() - started < 15s, "callers who arrive at once are soon declined")
  })

  // A search finds room for a smaller dump, but this server runs out of memory in making it.
  with_server(options, memory: "112M", () => {
    check_counted_and_declined(10_000, [unsent_section("heap", 50 * mib)])
  })
}

// Takes a group's eight places, with seven large records and one partial sample that it can spare.
fn fill_group(group: Int) {
  (first, stack) = (group * 8, ["f{group}"])
  threads = trial.tiny_section("threads")
  _ = report(first, stack, [threads, unsent_section("heap", 1 << 40)])
  with_connection(connection => trial.send_tiny(edit connection, first, [threads]))
  for build in 1..8 {
    _ = report(first + build, stack, trial.largest_table(), "1.{build}")
  }
}

fn check_counted_and_declined(number: Int, dump: List<Section>) {
  for is_new in [true, false] {
    verdict = report(number, ["new"], dump)
    check(verdict.at("is_new").bool() == is_new, "the crash is counted once")
    check(verdict.at("want").text() == "nothing", "its dump is declined")
  }
}
