// Tries two bad releases on a built server that has too little memory to make room for their dumps.
import tasks
import server/listener { Connection }
import ./support/trial { check, mib, report, request, with_connection, with_server }
import ./support/wire { report_line, unsent_section }

fn main() {
  options: List<Text> = ["--data", "stale", "--space-mib", "8000"]
  with_server(options, () => {
    _ = tasks.map_index(1_000, max_tasks: 200, group => fill_stale_group(group))
  })

  // A search finds room for each of these dumps, but this server runs out of memory in making it.
  with_server(options, memory: "64M", () => {
    report_bad_release(first: 10_000, least_mib: 6_900, spread: 1)
    report_bad_release(first: 20_000, least_mib: 6_800, spread: 200)
    check(want_for_heap(30_000, "small", 2) == "everything", "a small dump still gets room")
    with_connection(connection => check_both_releases_are_counted(edit connection))
  })
}

// Gives a new group eight samples of six sections, and marks it so that seven of them may go.
fn fill_stale_group(group: Int) {
  sections = List.filled_by(6, i => trial.tiny_section("s{i}"))
  with_connection(connection => {
    trial.sign_in(edit connection)
    for build in 0..8 {
      number = group * 8 + build
      verdict = request(edit connection, report_line(number, ["f{group}"], sections, "1.{build}"))
      trial.send_tiny(edit connection, number, sections)
      if build == 7 {
        _ = request(edit connection, "FIXED {verdict.at("group").text()} 2")
      }
    }
  })
}

// Reports 1,000 crashes of a new bug, whose numbers start at `first`.
fn report_bad_release(first: Int, least_mib: Int, spread: Int) {
  started = Clock.monotonic()
  _ = tasks.map_index(1_000, max_tasks: 20, index => {
    want = want_for_heap(first + index, "new {first}", least_mib + Random.below(spread))
    check(want == "nothing", "a dump that room can't be made for is declined")
    check(Clock.monotonic() - started < 10s, "a bad release is answered within ten seconds")
  })
}

fn want_for_heap(number: Int, function: Text, heap_mib: Int) -> Text {
  copy report(number, [function], [unsent_section("heap", heap_mib * mib)]).at("want").text()
}

fn check_both_releases_are_counted(edit connection: Connection) {
  trial.sign_in(edit connection)
  groups = request(edit connection, "GROUPS")
  for index in 0..2 {
    check(groups.at("items").item(index).at("crashes").int() == 1_000, "every crash is counted")
  }
}
