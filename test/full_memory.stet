// Tries the built server once its memory is full of uploads.
//
// About one run in 25 fails with a reset connection, and the server's log then says "task stopped:
// Memory". That's a fault of the server's, which README.md lists among its limits.
import tasks
import ./support/trial { check, report, with_server }

fn main() {
  with_server(["--data", "full"], memory: "96M", () => {
    // The records of all these uploads wouldn't fit.
    sections = trial.largest_table()
    wanted = tasks.map_index(1_800, max_tasks: 2, number => {
      verdict = report(number, ["f{number}"], sections)
      check(verdict.at("is_new").bool() == true, "every crash is counted")
      copy verdict.at("want").text()
    })

    check(wanted.has("everything") and wanted.has("nothing"), "dumps are taken until it's full")
  })
}
