// Parses a line into a request. README.md describes the protocol.
import json
import ./rejection { Rejection }
import ./summary { Summary }

pub const max_line_size = 256 << 10

pub type Request = report(Summary)

pub fn parse(line: [u8]) -> Request fails Rejection {
  text = line.utf8() else fail Rejection.unknown
  (command, rest) = text.cut(' ')
  arguments = rest else ""
  match command {
    "REPORT" => :report(json.try_decode<Summary>(arguments) else fail Rejection.bad)
    else => fail Rejection.unknown
  }
}
