// Parses a line into a request. PROTOCOL.md describes the protocol.
import json
import ./collection { Allowance, SampleId }
import ./ranking { Filter, Rank }
import ./rejection { Rejection }
import ./signature { GroupId }
import ./summary { CrashId, SectionName, Sha256, Summary }
import ./upload { Piece, PieceSize }
import ./version { FixVersion }

pub const max_line_size = 256 << 10
const max_word_size = 1_024

// The line that comes before a piece's bytes.
pub data PieceHeader { crash: CrashId, piece: Piece, sha256: Sha256 }

pub type Request =
  | report(Summary)
  | piece(PieceHeader)
  | sign_in(token: Text)
  | from_developer(DeveloperRequest)

pub type DeveloperRequest =
  | groups(cursor: Text)
  | top(filter: Filter, after: Rank?)
  | builds(group: GroupId, cursor: Text)
  | samples(GroupId)
  | fetch(Fetch)
  | delete(group: GroupId, sample: SampleId)
  | allow(group: GroupId, allowance: Allowance)
  | mark(group: GroupId, fixed_in: FixVersion?)

pub data Fetch { group: GroupId, sample: SampleId, section: Text, offset: Size }

pub fn parse(line: [u8]) -> Request fails Rejection {
  text = line.utf8() else fail Rejection.unknown
  (command, rest) = text.cut(' ')
  arguments = rest else ""
  match command {
    "REPORT" => :report(json.try_decode<Summary>(arguments) else fail Rejection.bad)
    "PIECE" => :piece(parse_piece_header(arguments) else fail Rejection.bad)
    "AUTH" => :sign_in(arguments)
    "TOP" => :from_developer(parse_top(arguments) else fail Rejection.bad)
    "GROUPS" | "BUILDS" | "SAMPLES" | "FETCH" | "DELETE" | "ALLOW" | "FIXED" | "REOPEN" =>
      :from_developer(parse_developer_request(words_of(text)))
    else => fail Rejection.unknown
  }
}

fn parse_piece_header(arguments: Str) -> PieceHeader? {
  [crash, section, offset, size, hash] = arguments.words().list() else return none
  piece = Piece {
    section: try SectionName.of(section),
    offset: try parse_size(offset),
    size: try PieceSize.of(try parse_size(size)),
  }

  PieceHeader { crash: try CrashId.of(crash), piece, sha256: try Sha256.of(hash) }
}

fn parse_top(arguments: Str) -> DeveloperRequest? {
  filter = json.decode_strict<Filter>(arguments) catch _ { return none }
  cursor = filter.cursor else return :top(filter, none)
  :top(filter, some(try Rank.of_cursor(cursor)))
}

fn parse_developer_request(words: [Str]) -> DeveloperRequest fails Rejection {
  match words {
    ["GROUPS"] => :groups("")
    ["GROUPS", cursor] => :groups(cursor)
    ["BUILDS", group] => :builds(GroupId(group), "")
    ["BUILDS", group, cursor] => :builds(GroupId(group), cursor)
    ["SAMPLES", group] => :samples(GroupId(group))
    ["FETCH", group, sample, section, offset] => :fetch(Fetch {
      group: GroupId(group),
      sample: SampleId(sample),
      section,
      offset: parse_size(offset) else fail Rejection.bad,
    })
    ["DELETE", group, sample] => :delete(GroupId(group), SampleId(sample))
    ["ALLOW", group, number] =>
      :allow(GroupId(group), parse_allowance(number) else fail Rejection.bad)
    ["FIXED", group, fix] => :mark(GroupId(group), some(FixVersion.of(fix) else fail Rejection.bad))
    ["REOPEN", group] => :mark(GroupId(group), none)
    else => fail Rejection.bad
  }
}

fn parse_size(word: Str) -> Size? { Size.of(try word.parse_digits(10)) }

fn parse_allowance(word: Str) -> Allowance? { Allowance.of(try word.parse_digits(10)) }

fn words_of(text: Str) -> List<Str> fails Rejection {
  words = text.words().list()
  if words.any(word => word.size > max_word_size) { fail Rejection.bad }
  words
}
