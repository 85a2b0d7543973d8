// Tries the built server on a bad release: thousands of callers with the same huge dump, a kill
// partway through its upload, and the largest summary. Set HEAP_MIB to try a larger dump.
// Then it tries reports for which making room would take too much memory, and a server whose
// memory is full of uploads. Last, it lowers the largest group's allowance, and ranks 50,000
// groups.
import codec
import exec
import json
import net
import settings
import sha256
import tasks
import server/listener { Connection }
import ./support/wire { report_line, Section, unsent_section }

const mib = 1 << 20
const caller_count = 5_000
const token: Literal = "0123456789abcdef0123456789abcdef"

fn check(holds: Bool, what: Str) {
  if not holds { panic("expected that {what}") }
}

fn start_server(
  port: net.Port,
  options: List<Text> = [],
  variables: List<exec.EnvVar> = [],
) -> exec.Child {
  program = Env.get("PROGRAM") else panic("PROGRAM isn't set")
  command = exec.any_program(program, options + ["--listen", "127.0.0.1:{port}"])
  tokens = exec.EnvVar { name: "TOKENS", value: "ann:{token}" }
  :started(server) = exec.start(command, exec.Start {
    output: :pipe,
    error: :inherit,
    settings: variables + [tokens],
  }) else panic("the server didn't start")

  check(Exec.stream(server, :output)?.next() is not none, "the server starts")
  server
}

fn with_connection<T, E>(port: net.Port, talk: fn(edit Connection) -> T fails E) -> T {
  socket = net.connect("127.0.0.1", port)
  var connection = listener.wrap_outgoing(socket.id(), 60s)
  talk(edit connection)
}

// Sends a request, and returns the JSON in its reply, which has to be OK.
fn request(edit connection: Connection, line: Str, body: [u8] = []) -> json.Doc {
  connection.send(concat(["{line}\n", body]))
  reply = connection.read_line(16 * mib).utf8_lossy()
  json.parse(reply.strip_prefix("OK ") else panic("unexpected reply: {reply}"))
}

fn report(
  port: net.Port,
  number: Int,
  stack: [Text],
  sections: List<Section>,
  version: Str = "2.0",
) -> json.Doc {
  line = report_line(number, stack, sections, version)
  with_connection(port, connection => request(edit connection, line))
}

fn heap_piece(index: Int) -> List<u8> { index.hex(16).repeat(mib / 16).into_bytes() }

fn hash_of_heap(heap_mib: Int) -> Text {
  var hash = sha256.Sha256.new()
  for index in 0..heap_mib { hash.add(heap_piece(index)) }
  codec.hex(hash.digest())
}

fn send_pieces(port: net.Port, number: Int, from: Int, to: Int) {
  with_connection(port, connection => {
    for index in from..to {
      bytes = heap_piece(index)
      hash = codec.hex(sha256.sha256(bytes))
      _ = request(edit connection, "PIECE {number.hex(32)} heap {index * mib} {mib} {hash}", bytes)
    }
  })
}

fn check_what_a_developer_gets(edit connection: Connection, heap_mib: Int) {
  _ = request(edit connection, "AUTH {token}")
  groups = request(edit connection, "GROUPS")
  top = groups.at("items").item(0)
  check(top.at("crashes").int() == caller_count, "every crash is counted once")

  line = "FETCH {top.at("group").text()} {top.at("representative").text()} heap 0"
  check(request(edit connection, line).at("size").int() == heap_mib * mib, "the size is right")
  for index in 0..heap_mib {
    check(connection.read_exact(mib) == heap_piece(index), "the dump comes back as it was sent")
  }
}

// The most sections, with the longest names.
fn largest_table() -> List<Section> { List.filled_by(256, i => unsent_section(i.hex(64), 1)) }

fn check_largest_summary(port: net.Port) {
  verdict = report(port, caller_count, List.filled(53_000, "f"), largest_table())
  check(verdict.at("want").text() == "everything", "the largest summary is accepted")
}

// Takes a group's eight places, with seven large records and one partial sample that it can spare.
fn fill_group(port: net.Port, group: Int) {
  (first, stack) = (group * 8, ["f{group}"])
  hash = codec.hex(sha256.sha256("x"))
  _ = report(port, first, stack, [
    Section { name: "threads", size: 1, sha256: hash },
    Section { name: "heap", size: 1 << 40, sha256: hash },
  ])

  line = "PIECE {first.hex(32)} threads 0 1 {hash}"
  _ = with_connection(port, connection => request(edit connection, line, "x"))
  for build in 1..8 {
    _ = report(port, first + build, stack, largest_table(), "1.{build}")
  }
}

fn check_counted_and_declined(port: net.Port, number: Int, dump: List<Section>) {
  for is_new in [true, false] {
    verdict = report(port, number, ["new"], dump)
    check(verdict.at("is_new").bool() == is_new, "the crash is counted once")
    check(verdict.at("want").text() == "nothing", "its dump is declined")
  }
}

fn try_making_too_much_room(port: net.Port) {
  group_count = 200
  options: List<Text> = ["--data", "crowded", "--space-mib", "{group_count * 8}"]
  server = start_server(port, options)
  _ = tasks.map_index(group_count, max_tasks: 8, group => fill_group(port, group))

  // This dump needs every group's spare sample.
  dump: List<Section> = [unsent_section("heap", group_count * mib)]
  check_counted_and_declined(port, group_count * 8, dump)

  // If each of these had the archive searched, they would take a minute.
  started = Clock.monotonic()
  _ = tasks.map_index(200, number => report(port, group_count * 8 + 1 + number, ["new"], dump))
  check(Clock.monotonic() - started < 15s, "callers who arrive at once are soon declined")
  check(exec.stop(server, :term, 10s) is :exited(0), "the server stops cleanly")

  // A search finds room for a smaller dump, but this server runs out of memory in making it.
  small_server = start_server(port, options, [exec.EnvVar { name: "STET_MEMORY", value: "112M" }])
  check_counted_and_declined(port, 10_000, [Section { ..dump[0], size: 50 * mib }])
  check(exec.stop(small_server, :term, 10s) is :exited(0), "the server stops cleanly")
}

// Gives a new group eight samples of six sections, and marks it so that seven of them may go.
fn fill_stale_group(port: net.Port, group: Int) {
  hash = codec.hex(sha256.sha256("x"))
  sections = List.filled_by(6, i => Section { name: "s{i}", size: 1, sha256: hash })
  with_connection(port, connection => {
    _ = request(edit connection, "AUTH {token}")
    for build in 0..8 {
      number = group * 8 + build
      verdict = request(edit connection, report_line(number, ["f{group}"], sections, "1.{build}"))
      for section in sections {
        _ = request(edit connection, "PIECE {number.hex(32)} {section.name} 0 1 {hash}", "x")
      }

      if build == 7 {
        _ = request(edit connection, "FIXED {verdict.at("group").text()} 2")
      }
    }
  })
}

fn want_for_heap(port: net.Port, number: Int, function: Text, heap_mib: Int) -> Text {
  dump: List<Section> = [unsent_section("heap", heap_mib * mib)]
  copy report(port, number, [function], dump).at("want").text()
}

fn check_two_bad_releases_are_counted(edit connection: Connection) {
  _ = request(edit connection, "AUTH {token}")
  groups = request(edit connection, "GROUPS")
  for index in 0..2 {
    check(groups.at("items").item(index).at("crashes").int() == 1_000, "every crash is counted")
  }
}

fn try_bad_release_with_little_memory(port: net.Port) {
  options: List<Text> = ["--data", "stale", "--space-mib", "8000"]
  server = start_server(port, options)
  _ = tasks.map_index(1_000, max_tasks: 200, group => fill_stale_group(port, group))
  check(exec.stop(server, :term, 10s) is :exited(0), "the server stops cleanly")

  // A search finds room for each of these dumps, but this server runs out of memory in making it.
  small_server = start_server(port, options, [exec.EnvVar { name: "STET_MEMORY", value: "64M" }])
  for (first, least_mib, spread) in [(10_000, 6_900, 1), (20_000, 6_800, 200)] {
    started = Clock.monotonic()
    _ = tasks.map_index(1_000, max_tasks: 20, index => {
      want = want_for_heap(port, first + index, "new {first}", least_mib + Random.below(spread))
      check(want == "nothing", "a dump that room can't be made for is declined")
      check(Clock.monotonic() - started < 10s, "a bad release is answered within ten seconds")
    })
  }

  check(want_for_heap(port, 30_000, "small", 2) == "everything", "a small dump still gets room")
  with_connection(port, connection => check_two_bad_releases_are_counted(edit connection))
  check(exec.stop(small_server, :term, 10s) is :exited(0), "the server stops cleanly")
}

// Uploads the most samples that a group can have, with the most sections. They're complete and of
// one build, and none covers another, so it takes longest to choose among them. Returns the group.
fn upload_largest_group(port: net.Port) -> Text {
  hash = codec.hex(sha256.sha256("x"))
  groups = tasks.map_index(32, max_tasks: 32, index => {
    number = 10_000 + index
    sections = List.filled_by(256, i => {
      Section { name: (index * 256 + i).hex(64), size: 1, sha256: hash }
    })

    verdict = report(port, number, ["largest"], sections)
    with_connection(port, connection => {
      for section in sections {
        _ = request(edit connection, "PIECE {number.hex(32)} {section.name} 0 1 {hash}", "x")
      }
    })

    copy verdict.at("group").text()
  })

  groups[0]
}

fn check_lowering(edit connection: Connection, group: Str) {
  _ = request(edit connection, "AUTH {token}")
  before = request(edit connection, "SAMPLES {group}")
  reply = request(edit connection, "ALLOW {group} 1")
  for index in 0..31 {
    sample = before.at("finished").item(index + 1).at("sample").text()
    check(reply.at("removed").item(index).text() == sample, "all but the first sample go")
  }
}

fn try_largest_lowering(port: net.Port) {
  server = start_server(port, ["--data", "lowered", "--allowance", "32"])
  group = upload_largest_group(port)
  with_connection(port, connection => check_lowering(edit connection, group))
  check(exec.stop(server, :term, 10s) is :exited(0), "the server stops cleanly")
}

fn try_full_memory(port: net.Port) {
  memory = exec.EnvVar { name: "STET_MEMORY", value: "96M" }
  server = start_server(port, ["--data", "full"], [memory])

  // The records of all these uploads wouldn't fit.
  sections = largest_table()
  wanted = tasks.map_index(1_800, max_tasks: 2, number => {
    verdict = report(port, number, ["f{number}"], sections)
    check(verdict.at("is_new").bool() == true, "every crash is counted")
    copy verdict.at("want").text()
  })

  check(wanted.has("everything") and wanted.has("nothing"), "dumps are taken until memory is full")
  check(exec.stop(server, :term, 10s) is :exited(0), "the server stops cleanly")
}

fn try_bad_release(port: net.Port) {
  heap_mib = Env.get("HEAP_MIB")?.to_int() else 256
  stack: List<Text> = ["draw", "main"]
  sections: List<Section> = [
    Section { name: "heap", size: heap_mib * mib, sha256: hash_of_heap(heap_mib) },
  ]

  first_server = start_server(port)
  wanted = tasks.map_index(caller_count, max_tasks: 200, number => {
    copy report(port, number, stack, sections).at("want").text()
  })

  check(wanted.count(want => want == "nothing") == caller_count - 1, "all but one are declined")
  chosen = wanted.find("everything") else panic("nobody was asked for the dump")

  half = heap_mib / 2
  send_pieces(port, chosen, 0, half)
  _ = exec.stop(first_server, :kill, 10s)

  server = start_server(port)
  verdict = report(port, chosen, stack, sections)
  check(verdict.at("next").at("offset").int() == half * mib, "the upload resumes where it was")
  send_pieces(port, chosen, half, heap_mib)

  check_largest_summary(port)
  with_connection(port, connection => check_what_a_developer_gets(edit connection, heap_mib))
  check(exec.stop(server, :term, 10s) is :exited(0), "the server stops cleanly")
}

// Reports a crash of each of four builds, for every `step`th group from `first` on.
fn report_four_builds(port: net.Port, first: Int, step: Int, group_count: Int) {
  with_connection(port, connection => {
    for group in first..group_count by step {
      for build in 0..4 {
        (version, platform) = ("{build / 2}.0", ["linux", "windows"][build % 2])
        line = report_line(group * 4 + build, ["f{group}"], none, version, platform)
        _ = request(edit connection, line)
      }
    }
  })
}

fn try_large_ranking(port: net.Port) {
  (group_count, connection_count) = (50_000, 200)
  server = start_server(port, ["--data", "ranked"])
  _ = tasks.map_index(connection_count, max_tasks: connection_count, first => {
    report_four_builds(port, first, connection_count, group_count)
  })

  with_connection(port, connection => {
    _ = request(edit connection, "AUTH {token}")
    for (filter, crashes) in [
      (`{}`, 4),
      (`{"version":"1.0","state":"open"}`, 2),
      (`{"version":"1.0","platform":"linux","cursor":"1-10000000000000000000000000000000"}`, 1),
    ] {
      started = Clock.monotonic()
      page = request(edit connection, "TOP {filter}")
      check(Clock.monotonic() - started < 2s, "a page takes under two seconds")
      check(page.at("items").item(99).at("crashes").int() == crashes, "the page is full")
    }
  })

  check(exec.stop(server, :term, 10s) is :exited(0), "the server stops cleanly")
}

fn main() {
  port = settings.port("PORT") else panic("PORT isn't set")
  try_bad_release(port)
  try_making_too_much_room(port)
  try_bad_release_with_little_memory(port)
  try_full_memory(port)
  try_largest_lowering(port)
  try_large_ranking(port)
}
