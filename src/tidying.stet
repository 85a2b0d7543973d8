// The work that goes on in the background.
import error
import tasks
import server/jobs { Queue }
import server/store
import ./collection { Sample }
import ./dump_files { DumpFiles, Removal, Removals }
import ./signature { GroupId }
import ./state { database, State }

// Ends the uploads that were abandoned, and removes the files of samples that are gone.
pub fn tidy_up(files: DumpFiles) {
  _ = tasks.all(
    () => jobs.when_due(
      database,
      state => state.archive.uploads.times(it => it.deadlines),
      (state, tx, crash) => {
        state.archive.abandon(edit tx, crash)
        tx.allow_when_full()
      },
    ),
    () => Removals {}.run_calls(database, :one_peer, job => remove_file(files, job.value)),
  )
}

// A dump can't be got back, so this doesn't trust whatever asked for the removal.
fn remove_file(files: DumpFiles, removal: Removal) fails error.Error {
  // **Files.** One is removed only once the records have been found not to have its sample.
  claim before DumpFiles.remove(_, removed) { is_listed(removal: removed) returned false }

  if store.read_state(database.state(), state => is_listed(state, removal)) {
    fail error.other("sample {removal.sample} is still listed, so its file stays")
  }

  files.remove(removal)
}

// Whether any group has this sample, finished or promised. Only its crash's group can.
fn is_listed(state: State, removal: Removal) -> Bool {
  claim if state.is_valid() and not result {
    every group: GroupId {
      every sample: Sample {
        if state.archive.holds(group, sample) {
          sample.id != removal.sample or sample.crash != removal.crash
        }
      }
    }
  }

  group = state.counts.group_of(removal.crash) else return false
  collection = state.archive.collections.get(group) else return false
  collection.samples().any(sample => sample.id == removal.sample)
}
