// A client for scenes, which run the real main on a simulated network, disk and clock.
import json
import server/scenarios { write_bytes_until }
import ./main

pub fn with_server(scene: fn()) {
  scenarios.run(main.main, settings: ["--listen", "127.0.0.1:8090"], scene)
}

// Sends a line on the named connection, which stays open. Returns the reply, which is empty if
// there wasn't one.
pub fn send(connection: Str, line: Str) -> Text {
  reply = write_bytes_until(connection, "{line}\n", 30s, so_far => so_far.bytes().ends_with("\n"))
  reply.bytes().utf8_lossy().trim_end()
}

// A crash as its own computer knows it.
pub data Crash {
  number: Int,
  version: Text = "1.0",
  platform: Text = "linux",
  stack: List<Text> = ["draw", "main"],
}

pub fn Crash.id(self) -> Text { @number.hex(32) }

pub fn Crash.report_line(self) -> Text {
  summary = json.object()
    .put("crash", @id())
    .put("version", @version)
    .put("platform", @platform)
    .put("stack", @stack)
  "REPORT {summary.finish()}"
}

pub fn Crash.report(self) -> Text { send(@id(), @report_line()) }
