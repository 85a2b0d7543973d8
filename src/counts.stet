// The count of crashes. It's kept apart from the samples, so that it never depends on them.
import server/saved_state
import server/store
import ./rejection { Rejection }
import ./summary { CrashId }

data Crash { fingerprint: [u8; 32] }

pub type Counts {
  // A crash's row is kept for good, so that a repeat is recognized however late it comes.
  crashes: store.Table<CrashId, Crash, store.OnDisk> = store.Table(),
}

pub Counts is store.Tables

pub fn Counts.new() -> Counts { Counts {} }

// Counts a crash unless it has been counted already, and returns whether it was new.
pub fn Counts.add(edit self, crash: CrashId, fingerprint: [u8; 32]) -> Bool fails Rejection {
  if @crashes.get(crash) is some(earlier) {
    if earlier.fingerprint != fingerprint { fail Rejection.conflict }
    return false
  }

  @crashes.insert(crash, Crash { fingerprint })
  true
}

// Checks a change to the counts before it's saved.
pub fn check_rules(before: Counts, after: Counts, edit tx: saved_state.Tx) {
  stays_counted = after.crashes.all_old_rows(before.crashes, _ => false)
  tx.guard_rule("a counted crash is never changed or forgotten", stays_counted)
}
