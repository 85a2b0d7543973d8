// Tries the built server on ranking 50,000 groups of four builds each.
import tasks
import server/listener { Connection }
import ./support/trial { check, request, with_connection, with_server }
import ./support/wire { report_line }

const group_count = 50_000
const connection_count = 200

fn main() {
  with_server(["--data", "ranked"], () => {
    _ = tasks.map_index(connection_count, max_tasks: connection_count, first => {
      with_connection(connection => report_four_builds(edit connection, first))
    })

    with_connection(connection => check_pages(edit connection))
  })
}

// Reports a crash of each build, for this connection's share of the groups.
fn report_four_builds(edit connection: Connection, first: Int) {
  for group in first..group_count by connection_count {
    for build in 0..4 {
      (version, platform) = ("{build / 2}.0", ["linux", "windows"][build % 2])
      line = report_line(group * 4 + build, ["f{group}"], none, version, platform)
      _ = request(edit connection, line)
    }
  }
}

fn check_pages(edit connection: Connection) {
  trial.sign_in(edit connection)
  for (filter, crashes) in [
    (`{}`, 4),
    (`{"version":"1.0","state":"open"}`, 2),
    (`{"version":"1.0","platform":"linux","cursor":"1-10000000000000000000000000000000"}`, 1),
  ] {
    started = Clock.monotonic()
    page = request(edit connection, "TOP {filter}")
    check(Clock.monotonic() - started < 2s, "a page takes under two seconds")
    check(page.at("items").item(99).at("crashes").int() == crashes, "the page is full")
  }
}
