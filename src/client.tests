// A client for scenes, which run the real main on a simulated network, disk and clock.
import codec
import json
import sha256
import server/scenarios { close, write_bytes, write_bytes_until }
import /test/support/wire { Section }
import ./browsing { GroupLine, Listing, SampleListing, TopLine }
import ./collection { SampleId }
import ./main
import ./reporting { PieceReply, Verdict, Want }
import ./signature { GroupId, Signature }
import ./upload { Piece }

pub const token = "0123456789abcdef0123456789abcdef"

pub fn with_server(settings: [Str] = [], scene: fn()) { with_program(main.main, settings, scene) }

pub fn with_program(program: concurrent fn() -> u8, settings: [Str] = [], scene: fn()) {
  tokens = "TOKENS=ann:{token}"
  var all_settings: List<Str> = ["--listen", "127.0.0.1:8090", tokens]
  all_settings.extend(settings)
  scenarios.run(program, settings: all_settings, scene)
}

// Sends bytes on the named connection, which stays open, and waits for a line.
fn exchange(connection: Str, bytes: [u8]) -> Text {
  reply = write_bytes_until(connection, bytes, 30s, so_far => so_far.bytes().ends_with("\n"))
  reply.bytes().utf8_lossy().trim_end()
}

// Sends a line and a body on a new connection. Returns the reply, which is empty if there was none.
pub fn send(connection: Str, line: Str, body: [u8] = []) -> Text {
  reply = exchange(connection, concat(["{line}\n", body]))
  close(connection)
  reply
}

pub fn sign_in(connection: Str) { expect exchange(connection, "AUTH {token}\n") == "OK \{}" }

// Sends a line as a developer.
pub fn ask(line: Str) -> Text {
  sign_in("developer")
  send("developer", line)
}

pub fn listed_groups() -> List<GroupLine> { body_of<Listing<GroupLine>>(ask("GROUPS")).items }

pub fn top(filter: Str) -> Listing<TopLine> { body_of<Listing<TopLine>>(ask("TOP {filter}")) }

pub fn samples_of(group: GroupId) -> SampleListing {
  body_of<SampleListing>(ask("SAMPLES {group}"))
}

pub fn finished_samples(group: GroupId) -> List<SampleId> {
  samples_of(group).finished.map(line => line.sample)
}

// Downloads a section, which has to be there.
pub fn fetch(group: GroupId, sample: SampleId, section: Str, offset: Int = 0) -> List<u8> {
  sign_in("download")
  reply = write_bytes("download", "FETCH {group} {sample} {section} {offset}\n", 30s).bytes()
  close("download")
  (header, rest) = reply.cut('\n')
  bytes = rest else panic("there was no reply")
  expect header == "OK \{\"size\":{bytes.size}}"
  bytes
}

// Reads a reply, which has to be OK.
pub fn body_of<T: json.Json + Owned>(reply: Str) -> T {
  json.try_decode<T>(reply.trim_prefix("OK ")) else panic("unexpected reply: {reply}")
}

// A computer that has crashed. Its dump has two sections, whose bytes depend on its number.
pub data Caller {
  number: Int,
  version: Text = "1.0",
  platform: Text = "linux",
  stack: List<Text> = ["draw", "main"],
  threads_size: Size = 20,
  heap_size: Size = 30,
  threads_like: Int? = none,  // The number of another crash, whose threads have the same bytes.
  heap_like: Int? = none,     // The same for its heap.
}

// The two pieces of a dump that has the default sizes.
pub const threads = Piece { section: "threads", offset: 0, size: 20 }
pub const heap = Piece { section: "heap", offset: 0, size: 30 }

// Its heap takes two pieces, and is large enough to be wanted only once for each build.
pub fn Caller.with_large_dump(self) -> Caller {
  Caller { ..self, threads_size: 900, heap_size: 2 << 20 }
}

// The three pieces of that dump.
pub const large_threads = Piece { section: "threads", offset: 0, size: 900 }
pub const large_heap_start = Piece { section: "heap", offset: 0, size: 1 << 20 }
pub const large_heap_end = Piece { ..large_heap_start, offset: 1 << 20 }

pub fn Caller.without_dump(self) -> Caller { Caller { ..self, threads_size: 0, heap_size: 0 } }

pub fn Caller.id(self) -> Text { @number.hex(32) }

pub fn Caller.group(self) -> GroupId { Signature.of_stack(@stack).group() }

pub fn Caller.bytes_of(self, section: Str) -> List<u8> {
  size = if section == "heap" { @heap_size } else { @threads_size }
  owner = (if section == "heap" { @heap_like } else { @threads_like }) else @number
  pattern = "<{section} of {owner}>"
  copy pattern.repeat(size / pattern.size + 1).bytes[..size]
}

pub fn hash_of(bytes: [u8]) -> Text { codec.hex(sha256.sha256(bytes)) }

pub fn Caller.sections(self) -> List<Section> {
  ["threads", "heap"].map(name => {
    bytes = @bytes_of(name)
    Section { name, size: bytes.size, sha256: hash_of(bytes) }
  })
}

pub fn Caller.report_line(self) -> Text {
  wire.report_line(@number, @stack, @sections(), @version, @platform)
}

pub fn Caller.report(self) -> Text { send(@id(), @report_line()) }

pub fn Caller.verdict(self) -> Verdict { body_of<Verdict>(@report()) }

pub fn Caller.bytes_in(self, piece: Piece) -> List<u8> {
  copy @bytes_of(piece.section)[piece.offset..piece.offset + piece.size]
}

pub fn Caller.piece_line(self, piece: Piece, bytes: [u8]) -> Text {
  "PIECE {@id()} {piece.section} {piece.offset} {piece.size} {hash_of(bytes)}"
}

pub fn Caller.send_piece(self, piece: Piece) -> Text {
  bytes = @bytes_in(piece)
  send(@id(), @piece_line(piece, bytes), bytes)
}

// Sends a piece with one byte changed, under the hash of what's really sent.
pub fn Caller.send_changed_piece(self, piece: Piece) -> Text {
  var bytes = @bytes_in(piece)
  bytes[9] ^= 1
  send(@id(), @piece_line(piece, bytes), bytes)
}

// Reports the crash, sends all that's asked for, and returns what that was.
pub fn Caller.upload(self) -> Want {
  verdict = @verdict()
  var next = verdict.next
  while next is some(piece) { next = body_of<PieceReply>(@send_piece(piece)).next }
  verdict.want
}
