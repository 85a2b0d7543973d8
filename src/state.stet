// The stored data. Each part has its own module, which alone can edit its tables.
import server/saved_state
import server/store
import ./archive { Archive }
import ./counts { Counts }

pub type State { pub counts: Counts = Counts(), pub archive: Archive = Archive() }

pub State is store.Tables

pub const database = saved_state.Database<State>.new()

pub State is saved_state.Stored {
  keeps_jobs = true

  // This runs after every change, and nothing is saved if a rule is broken.
  fn rules(before: State, after: State, edit tx: saved_state.Tx) {
    counts.check_rules(before.counts, after.counts, edit tx)
    archive.check_rules(before.archive, after.archive, edit tx)
  }
}
