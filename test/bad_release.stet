// Tries the built server on a bad release: thousands of callers with the same huge dump, a kill
// partway through its upload, and the largest summary. Set HEAP_MIB to try a larger dump.
import codec
import exec
import sha256
import tasks
import server/listener { Connection }
import ./support/trial { check, mib, report, request, with_connection, with_server }
import ./support/wire { Section }

const caller_count = 5_000
const stack: List<Text> = ["draw", "main"]

fn main() {
  heap_mib = Env.get("HEAP_MIB")?.to_int() else 256
  dump: List<Section> = [
    Section { name: "heap", size: heap_mib * mib, sha256: hash_of_heap(heap_mib) },
  ]

  first_server = trial.start_server()
  chosen = report_every_crash(dump)
  half = heap_mib / 2
  send_heap(chosen, 0, half)
  _ = exec.stop(first_server, :kill, 10s)

  with_server(() => {
    verdict = report(chosen, stack, dump)
    check(verdict.at("next").at("offset").int() == half * mib, "the upload resumes where it was")
    send_heap(chosen, half, heap_mib)

    check_largest_summary()
    with_connection(connection => check_what_a_developer_gets(edit connection, heap_mib))
  })
}

fn heap_piece(index: Int) -> List<u8> { index.hex(16).repeat(mib / 16).into_bytes() }

fn hash_of_heap(heap_mib: Int) -> Text {
  var hash = sha256.Sha256.new()
  for index in 0..heap_mib { hash.add(heap_piece(index)) }
  codec.hex(hash.digest())
}

// Returns the number of the crash that's asked for its dump.
fn report_every_crash(dump: List<Section>) -> Int {
  wanted = tasks.map_index(caller_count, max_tasks: 200, number => {
    copy report(number, stack, dump).at("want").text()
  })

  check(wanted.count(want => want == "nothing") == caller_count - 1, "all but one are declined")
  wanted.find("everything") else panic("nobody was asked for the dump")
}

fn send_heap(number: Int, from_mib: Int, to_mib: Int) {
  with_connection(connection => {
    for index in from_mib..to_mib {
      trial.send_piece(edit connection, number, "heap", index * mib, heap_piece(index))
    }
  })
}

fn check_largest_summary() {
  verdict = report(caller_count, List.filled(53_000, "f"), trial.largest_table())
  check(verdict.at("want").text() == "everything", "the largest summary is accepted")
}

fn check_what_a_developer_gets(edit connection: Connection, heap_mib: Int) {
  trial.sign_in(edit connection)
  groups = request(edit connection, "GROUPS")
  top = groups.at("items").item(0)
  check(top.at("crashes").int() == caller_count, "every crash is counted once")

  line = "FETCH {top.at("group").text()} {top.at("representative").text()} heap 0"
  check(request(edit connection, line).at("size").int() == heap_mib * mib, "the size is right")
  for index in 0..heap_mib {
    check(connection.read_exact(mib) == heap_piece(index), "the dump comes back as it was sent")
  }
}
