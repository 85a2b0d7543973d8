// What a crashed computer can ask for. Each reply is sent only once what it says is on disk.
import json { Json }
import server/rules
import ./state { database }
import ./summary { Summary }

pub data Verdict is Json { is_new: Bool }

pub fn report(summary: Summary) -> Verdict {
  fingerprint = summary.fingerprint()
  database.change(rules.no_caller(), (state, _) => {
    Verdict { is_new: state.counts.add(summary.crash, fingerprint) }
  })
}
