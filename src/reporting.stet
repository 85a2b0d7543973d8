// What a crashed computer can ask for. Each reply is sent only once what it says is on disk.
import json { Json }
import server/rules
import ./archive { Policy }
import ./counts { Crash }
import ./signature { GroupId }
import ./state { database }
import ./summary { SectionName, Summary }
import ./upload { Piece, Upload }

pub type Want = everything | sections | nothing

pub data Verdict is Json {
  group: GroupId,
  is_new: Bool,
  want: Want,
  sections: List<SectionName> = [],  // Those that are still to be sent, in order.
  next: Piece? = none,
}

// Counts a crash and decides about its dump. A repeat isn't counted, and is told where to resume.
pub fn report(policy: Policy, summary: Summary) -> Verdict {
  (crash, dump) = (Crash(summary), summary.dump())
  database.change(rules.no_caller(), (state, tx) => {
    is_new = state.counts.add(crash, tx.now)
    Verdict.new(crash.group, is_new, state.archive.offer(edit tx, policy, crash, dump))
  })
}

fn Verdict.new(group: GroupId, is_new: Bool, accepted: Upload?) -> Verdict {
  upload = accepted else return Verdict { group, is_new, want: :nothing }
  Verdict {
    group,
    is_new,
    want: if upload.is_whole { :everything } else { :sections },
    sections: upload.remaining.map(section => section.name),
    next: upload.next_piece(),
  }
}
