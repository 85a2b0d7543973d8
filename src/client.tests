// A client for scenes, which run the real main on a simulated network, disk and clock.
import json
import server/scenarios { close, write_bytes_until }
import ./main
import ./signature { GroupId, Signature }

const token = "0123456789abcdef0123456789abcdef"

pub fn with_server(scene: fn()) {
  scenarios.run(main.main, settings: ["--listen", "127.0.0.1:8090", "TOKENS=ann:{token}"], scene)
}

// Sends bytes on the named connection, which stays open, and waits for a line.
fn exchange(connection: Str, bytes: [u8]) -> Text {
  reply = write_bytes_until(connection, bytes, 30s, so_far => so_far.bytes().ends_with("\n"))
  reply.bytes().utf8_lossy().trim_end()
}

// Sends a line and a body on a new connection. Returns the reply, which is empty if there was none.
pub fn send(connection: Str, line: Str, body: [u8] = []) -> Text {
  reply = exchange(connection, concat(["{line}\n", body]))
  close(connection)
  reply
}

pub fn sign_in(connection: Str) { expect exchange(connection, "AUTH {token}\n") == "OK \{}" }

// Sends a line as a developer.
pub fn ask(line: Str) -> Text {
  sign_in("developer")
  send("developer", line)
}

// Reads a reply, which has to be OK.
pub fn body_of<T: json.Json + Owned>(reply: Str) -> T {
  json.try_decode<T>(reply.trim_prefix("OK ")) else panic("unexpected reply: {reply}")
}

// A crash as its own computer knows it.
pub data Crash {
  number: Int,
  version: Text = "1.0",
  platform: Text = "linux",
  stack: List<Text> = ["draw", "main"],
}

pub fn Crash.id(self) -> Text { @number.hex(32) }

pub fn Crash.group(self) -> GroupId { Signature.of_stack(@stack).group() }

pub fn Crash.report_line(self) -> Text {
  summary = json.object()
    .put("crash", @id())
    .put("version", @version)
    .put("platform", @platform)
    .put("stack", @stack)
  "REPORT {summary.finish()}"
}

pub fn Crash.report(self) -> Text { send(@id(), @report_line()) }
