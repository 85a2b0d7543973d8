// Why a request was rejected. The client gets "ERR" and the case's name.
//
// Some end the connection, since what follows the request may be anything, or may rely on it.
pub table Rejection | ends_connection: Bool {
  unknown           | true  // There's no such command.
  bad               | true  // An argument is missing, malformed or out of range.
  denied            | true  // The token is wrong, or the command needs one.
  busy              | true  // The server can't do it now. It's safe to send it again later.
  conflict          | false  // Another crash was reported with that id.
  missing           | false  // There's no such group, finished sample or section.
  taken             | false  // The group's promised samples and first complete one exceed that allowance.
  damaged           | false  // The piece doesn't have the hash that it came with.
  order             | false  // It isn't the upload's next piece.
  unwanted          | false  // The crash has no upload under way.
  mismatch          | false  // The section doesn't have the hash in the summary, so the crash gets no more uploads.
}
