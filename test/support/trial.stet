// What each script needs to run the built server and talk to it.
import codec
import exec
import json
import net
import settings
import sha256
import server/listener { Connection }
import ./wire { Section, unsent_section }

pub const mib = 1 << 20
const token: Literal = "0123456789abcdef0123456789abcdef"

pub fn check(holds: Bool, what: Str) {
  if not holds { panic("expected that {what}") }
}

fn server_port() -> net.Port { settings.port("PORT") else panic("PORT isn't set") }

// `memory` limits the server's, as in "64M".
pub fn start_server(options: List<Text> = [], memory: Literal? = none) -> exec.Child {
  program = Env.get("PROGRAM") else panic("PROGRAM isn't set")
  command = exec.any_program(program, options + ["--listen", "127.0.0.1:{server_port()}"])
  var variables: List<exec.EnvVar> = [exec.EnvVar { name: "TOKENS", value: "ann:{token}" }]
  if memory is some(limit) {
    variables.push(exec.EnvVar { name: "STET_MEMORY", value: "{limit}" })
  }

  start = exec.Start { output: :pipe, error: :inherit, settings: variables }
  :started(server) = exec.start(command, start) else panic("the server didn't start")

  check(Exec.stream(server, :output)?.next() is not none, "the server starts")
  server
}

// Runs a server while `work` does, and checks that it then stops cleanly.
pub fn with_server<E>(options: List<Text> = [], memory: Literal? = none, work: fn() fails E) {
  server = start_server(options, memory)
  work()
  check(exec.stop(server, :term, 10s) is :exited(0), "the server stops cleanly")
}

pub fn with_connection<T, E>(talk: fn(edit Connection) -> T fails E) -> T {
  socket = net.connect("127.0.0.1", server_port())
  var connection = listener.wrap_outgoing(socket.id(), 60s)
  talk(edit connection)
}

// Sends a request, and returns the JSON in its reply, which has to be OK.
pub fn request(edit connection: Connection, line: Str, body: [u8] = []) -> json.Doc {
  connection.send(concat(["{line}\n", body]))
  reply = connection.read_line(16 * mib).utf8_lossy()
  json.parse(reply.strip_prefix("OK ") else panic("unexpected reply: {reply}"))
}

pub fn sign_in(edit connection: Connection) { _ = request(edit connection, "AUTH {token}") }

// Reports a crash on a new connection, and returns the verdict.
pub fn report(
  number: Int,
  stack: [Text],
  sections: List<Section>,
  version: Str = "2.0",
) -> json.Doc {
  line = wire.report_line(number, stack, sections, version)
  with_connection(connection => request(edit connection, line))
}

pub fn send_piece(
  edit connection: Connection,
  number: Int,
  section: Str,
  offset: Int,
  bytes: [u8],
) {
  line = "PIECE {number.hex(32)} {section} {offset} {bytes.size} {hash_of(bytes)}"
  _ = request(edit connection, line, bytes)
}

fn hash_of(bytes: [u8]) -> Text { codec.hex(sha256.sha256(bytes)) }

// A section of one byte, which `send_tiny` uploads.
pub fn tiny_section(name: Str) -> Section { Section { name, size: 1, sha256: hash_of("x") } }

pub fn send_tiny(edit connection: Connection, number: Int, sections: [Section]) {
  for section in sections { send_piece(edit connection, number, section.name, 0, "x") }
}

// The most sections, with the longest names.
pub fn largest_table() -> List<Section> { List.filled_by(256, i => unsent_section(i.hex(64), 1)) }
