// What a crashed computer can ask for. Each reply is sent only once what it says is on disk.
import codec
import json { Json }
import sha256
import server/rules
import ./archive { Policy }
import ./counts { Crash }
import ./dump_files { DumpFiles }
import ./protocol { PieceHeader }
import ./rejection { Rejection }
import ./signature { GroupId }
import ./state { database }
import ./summary { SectionName, Summary }
import ./upload { Piece, Progress, Upload }

pub type Want = everything | sections | nothing

pub data Verdict is Json {
  group: GroupId,
  is_new: Bool,
  want: Want,
  sections: List<SectionName> = [],  // Those that are still to be sent, in order.
  next: Piece? = none,
}

// Counts a crash and decides about its dump. A repeat isn't counted, and is told where to resume.
pub fn report(policy: Policy, summary: Summary) -> Verdict {
  (crash, dump) = (Crash(summary), summary.dump())
  database.change(rules.no_caller(), (state, tx) => {
    is_new = state.counts.add(crash, tx.now)

    // A repeat stays where it was counted, even if its stack would be grouped differently today.
    group = state.counts.group_of(crash.id) else panic("the crash has been counted")
    accepted = state.archive.offer(edit tx, policy, Crash { ..crash, group }, dump)
    Verdict.new(group, is_new, accepted)
  })
}

fn Verdict.new(group: GroupId, is_new: Bool, accepted: Upload?) -> Verdict {
  upload = accepted else return Verdict { group, is_new, want: :nothing }
  Verdict {
    group,
    is_new,
    want: if upload.is_whole { :everything } else { :sections },
    sections: upload.remaining.map(section => section.name),
    next: upload.next_piece(),
  }
}

pub data Receipt is Json { is_done: Bool, next: Piece? = none }

// Checks a piece, and adds it to its upload.
pub fn receive_piece(
  policy: Policy,
  files: DumpFiles,
  header: PieceHeader,
  bytes: [u8],
) -> Receipt {
  // **Checked pieces.** Only the caller's bytes are written, and success means they're on disk.
  claim before DumpFiles.write(_, _, _, written) { written == bytes }
  claim if succeeds { DumpFiles.write returned _ }

  if codec.hex(sha256.sha256(bytes)) != header.sha256 { fail Rejection.damaged }
  progress = dump_files.with_lock(header.crash, () => save_piece(policy, files, header, bytes))
    else fail Rejection.busy
  match progress {
    :unfinished(upload) => Receipt { is_done: false, next: upload.next_piece() }
    :finished => Receipt { is_done: true }
    :mismatched => fail Rejection.mismatch
  }
}

fn save_piece(policy: Policy, files: DumpFiles, header: PieceHeader, bytes: [u8]) -> Progress {
  // This reads in a change, so that it comes after an earlier piece's, even one whose caller
  // stopped waiting for it. Otherwise we could write over a piece that's about to be recorded.
  upload = database.change(rules.no_caller(), (state, tx) => {
    state.archive.upload_of(header.crash, tx.now)
  })

  if header.piece != upload.next_piece() { fail Rejection.order }

  progress = upload.after_piece(bytes)
  files.write(upload.sample, upload.position, bytes)
  database.change(rules.no_caller(), (state, tx) => {
    state.archive.record(edit tx, policy, header.crash, upload.sample, progress)
  })

  progress
}
