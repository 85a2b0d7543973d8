// Tries the built server on lowering the largest group's allowance.
import tasks
import server/listener { Connection }
import ./support/trial { check, report, request, with_connection, with_server }

fn main() {
  with_server(["--data", "lowered", "--allowance", "32"], () => {
    group = upload_largest_group()
    with_connection(connection => check_lowering(edit connection, group))
  })
}

// Uploads the most samples that a group can have, with the most sections. They're complete and of
// one build, and none covers another, so it takes longest to choose among them. Returns the group.
fn upload_largest_group() -> Text {
  groups = tasks.map_index(32, max_tasks: 32, index => {
    number = 10_000 + index
    sections = List.filled_by(256, i => trial.tiny_section((index * 256 + i).hex(64)))
    verdict = report(number, ["largest"], sections)
    with_connection(connection => trial.send_tiny(edit connection, number, sections))
    copy verdict.at("group").text()
  })

  groups[0]
}

fn check_lowering(edit connection: Connection, group: Str) {
  trial.sign_in(edit connection)
  before = request(edit connection, "SAMPLES {group}")
  reply = request(edit connection, "ALLOW {group} 1")
  for index in 0..31 {
    sample = before.at("finished").item(index + 1).at("sample").text()
    check(reply.at("removed").item(index).text() == sample, "all but the first sample go")
  }
}
