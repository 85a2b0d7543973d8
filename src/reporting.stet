// What a crashed computer can ask for. Each reply is sent only once what it says is on disk.
import codec
import error
import json { Json }
import sha256
import tasks
import server/rules
import server/saved_state { Tx }
import server/slots
import ./archive { Archive, NeedsLongSearch, Policy, Search }
import ./counts { Counts, Crash }
import ./dump_files { DumpFiles }
import ./protocol { PieceHeader }
import ./rejection { Rejection }
import ./running_hash
import ./signature { GroupId }
import ./state { database, State }
import ./summary { Section, SectionName, Summary }
import ./upload { Piece, Progress, Upload }

pub type Want = everything | sections | nothing

pub data Verdict is Json {
  group: GroupId,
  is_new: Bool,
  want: Want,
  sections: List<SectionName> = [],  // Those that are still to be sent, in order.
  next: Piece? = none,
}

// Counts a crash and decides about its dump. A repeat isn't counted, and is told where to resume.
pub fn report(policy: Policy, summary: Summary) -> Verdict {
  // **Every report is counted.** A verdict comes only from a change that counted this crash.
  claim if succeeds {
    (any decide(_, _, _, counted) returned verdict {
      counted == Crash(summary) and verdict == result
    }) or any count(_, counted) returned verdict { counted == Crash(summary) and verdict == result }
  }

  // **A dump never costs the count.** A report fails only if it does without its dump too.
  claim if fails { count_without_dump(Crash(summary)) failed _ }

  // **Asking.** It's the caller's dump that's considered, and it's passed over only if that fails.
  claim before decide(_, _, applied, _, offered) { applied == policy and offered == summary.dump() }
  claim before count_without_dump { count_with_dump failed _ }

  crash = Crash(summary)
  count_with_dump(policy, crash, summary.dump()) catch e {
    // The store may have room for a count but not for an upload, or the work may be stopped.
    match e {
      Rejection(_) => {}  // A conflict is refused again below.
      NeedsLongSearch(_) => panic("only a short search is put off")
      error.Error(failure) => Log.line("can't save a decision about a dump: {failure}")
      tasks.StopReport(stop) => Log.line("deciding about a dump was stopped: {stop}")
    }

    count_without_dump(crash)
  }
}

// Nearly every report needs a short search for space or none, and waits for no other. One that
// needs more saves nothing at first, and starts again once it's the only one making a long search.
fn count_with_dump(policy: Policy, crash: Crash, dump: [Section]) -> Verdict {
  save_decision(policy, crash, dump, Search.short) catch NeedsLongSearch(put_off) {
    slots.run_when_free("long search", () => 1, forever, () => {
      count_with_long_search(policy, crash, dump, put_off.needed)
    }) else fail Rejection.busy
  }
}

// This is one caller's turn. If it fails, that's noted before the turn ends, so that the callers
// who are waiting are declined at once, and don't each repeat the failure.
fn count_with_long_search(policy: Policy, crash: Crash, dump: [Section], needed: Int) -> Verdict {
  save_decision(policy, crash, dump, Search.long) catch e {
    if e is not Rejection(_) { note_unsaved_search(needed) }
    fail e
  }
}

// It's isolated so that running out of memory ends just this change, and not the connection.
fn save_decision(policy: Policy, crash: Crash, dump: [Section], search: Search) -> Verdict {
  tasks.isolated(() => {
    database.change(rules.no_caller(), (state, tx) => {
      decide(edit state, edit tx, policy, crash, dump, search)
    })
  })
}

// The search's own change was thrown away, so this takes another, which may use the store's
// reserve.
fn note_unsaved_search(needed: Int) {
  tasks.isolated(() => {
    database.change(rules.no_caller(), (state, tx) => {
      state.archive.note_unsaved_search(needed, tx.now)
      tx.allow_when_full()
    })
  })
}

fn count_without_dump(crash: Crash) -> Verdict {
  database.change(rules.no_caller(), (state, tx) => {
    declined = count(edit state.counts, crash, tx.now)

    // A crash with an upload was counted earlier, and its caller mustn't be sent away.
    if state.archive.uploads.has(crash.id) { fail Rejection.busy }
    declined
  })
}

// Counts a crash, and declines its dump.
fn count(edit counts: Counts, crash: Crash, now: Moment) -> Verdict fails Rejection {
  claim succeeds == not (old counts).conflicts_with(crash)
  claim if succeeds { counts.counted_once(old counts, crash) }
  claim if succeeds { result.group == counts.counted_in(crash.id) }

  is_new = counts.add(crash, now)

  // A repeat stays where it was counted, even if its stack would be grouped differently today.
  group = counts.group_of(crash.id) else panic("the crash has been counted")
  Verdict { group, is_new, want: :nothing }
}

// Counts a crash, and asks for what's wanted of its dump.
fn decide(
  edit state: State,
  edit tx: Tx,
  policy: Policy,
  crash: Crash,
  dump: [Section],
  search: Search,
) -> Verdict fails Rejection | NeedsLongSearch {
  // **Counted, even if declined.** The dump, the policy and the archive can only put a crash off
  // until a long search, and can't refuse it.
  claim if (old state.counts).conflicts_with(crash) {
    fails Rejection.conflict
  } else {
    (succeeds or (fails NeedsLongSearch and search is :short))
      and state.counts.counted_once(old state.counts, crash)
  }

  // **Counts are hidden.** A verdict has just what `count` said, and what the archive asks for.
  // The archive isn't given the counts, or anything of them but the crash's group and its fix.
  claim if succeeds {
    any count(_, counted, now) returned declined {
      counted == crash
        and now == old tx.now
        and any Archive.offer(_, _, offer_policy, offered, sections, fixed_in) returned upload {
          offer_policy == policy
            and offered == Crash { ..crash, group: declined.group }
            and sections == dump
            and fixed_in == (old state.counts).mark_of(declined.group)?.fixed_in
            and result == asking_for(upload, declined)
        }
    }
  }

  declined = count(edit state.counts, crash, tx.now)
  counted = Crash { ..crash, group: declined.group }
  fixed_in = state.counts.fixed_in(declined.group)
  asking_for(state.archive.offer(edit tx, policy, counted, dump, fixed_in, search), declined)
}

fn asking_for(wanted: Upload?, declined: Verdict) -> Verdict {
  claim result.group == declined.group and result.is_new == declined.is_new
  claim if wanted is some(upload) {
    result.sections == upload.remaining.map(section => section.name)
  } else {
    result == declined
  }

  upload = wanted else return declined
  Verdict {
    ..declined,
    want: if upload.is_whole { :everything } else { :sections },
    sections: upload.remaining.map(section => section.name),
    next: upload.next_piece(),
  }
}

pub data PieceReply is Json { is_done: Bool, next: Piece? = none }

// Checks a piece, and adds it to its upload.
pub fn receive_piece(
  policy: Policy,
  files: DumpFiles,
  header: PieceHeader,
  bytes: [u8],
) -> PieceReply {
  // **Checked pieces.** Only the caller's bytes are written, and success means they're on disk.
  claim before DumpFiles.write(_, _, _, written) { written == bytes }
  claim before DumpFiles.write { running_hash.hex_hash_of(bytes) == header.sha256 }
  claim if succeeds { DumpFiles.write returned _ and Archive.record returned _ }

  if codec.hex(sha256.sha256(bytes)) != header.sha256 { fail Rejection.damaged }
  progress = dump_files.with_lock(header.crash, () => save_piece(policy, files, header, bytes))
    else fail Rejection.busy
  match progress {
    :unfinished(upload) => PieceReply { is_done: false, next: upload.next_piece() }
    :finished => PieceReply { is_done: true }
    :mismatched => fail Rejection.mismatch
  }
}

fn save_piece(policy: Policy, files: DumpFiles, header: PieceHeader, bytes: [u8]) -> Progress {
  // What's recorded is what hashing these bytes gave, once they're in the upload's file, in place.
  claim before Archive.record(_, _, _, crash, sample, recorded) {
    crash == header.crash
      and any Upload.after_piece(upload, hashed) returned checked {
        hashed == bytes
          and checked == recorded
          and upload.sample == sample
          and DumpFiles.write(sample: sample, position: upload.position, bytes: bytes) returned _
      }
  }

  // The caller is told just what was recorded, so no mismatch goes unrecorded.
  claim if succeeds {
    any Archive.record(_, _, _, _, _, recorded) returned _ { recorded == result }
  }

  // This reads in a change, so that it comes after an earlier piece's, even one whose caller
  // stopped waiting for it. Otherwise we could write over a piece that's about to be recorded.
  upload = database.change(rules.no_caller(), (state, tx) => {
    state.archive.upload_of(header.crash, tx.now)
  })

  if header.piece != upload.next_piece() { fail Rejection.order }

  progress = upload.after_piece(bytes)
  files.write(upload.sample, upload.position, bytes) catch dump_files.PiecesLost(_) {
    database.change(rules.no_caller(), (state, tx) => {
      _ = state.archive.upload_for_sample(header.crash, upload.sample, tx.now)
      state.archive.abandon(edit tx, header.crash)
      tx.log_after_commit("ended the upload of sample {upload.sample}, whose file had lost pieces")
    })

    fail Rejection.unwanted
  }

  database.change(rules.no_caller(), (state, tx) => {
    state.archive.record(edit tx, policy, header.crash, upload.sample, progress)
  })

  progress
}

// ## What a verdict gives away

type Outcome = replied(Verdict) | refused(Rejection)

fn outcome_of_count(edit counts: Counts, crash: Crash, now: Moment) -> Outcome {
  :replied(count(edit counts, crash, now) catch failure { return :refused(failure) })
}

// **Counts are hidden.** Counting a crash gives the same verdict or refusal, whatever other crashes
// have been counted. `decide` claims that the rest of a verdict doesn't come from the counts.
pub fn count_hides_others(
  edit counts: Counts,
  edit other: Counts,
  crash: Crash,
  now: Moment,
) -> ProofOnly<Bool> fails nothing {
  claim result

  spec agreed = counts.agrees_on(other, crash.id)
  (first, second) =
    (outcome_of_count(edit counts, crash, now), outcome_of_count(edit other, crash, now))
  proof_only(if agreed { first == second })
}
