// What a crashed computer can ask for. Each reply is sent only once what it says is on disk.
import json { Json }
import server/rules
import ./counts { Crash }
import ./signature { GroupId }
import ./state { database }
import ./summary { Summary }

pub data Verdict is Json { group: GroupId, is_new: Bool }

pub fn report(summary: Summary) -> Verdict {
  crash = Crash(summary)
  database.change(rules.no_caller(), (state, tx) => {
    Verdict { group: crash.group, is_new: state.counts.add(crash, tx.now) }
  })
}
