// The stored data. Each part has its own module, which alone can edit its tables.
import server/saved_state
import server/store
import ./archive { Archive }
import ./counts { Counts }

pub type State { pub counts: Counts = Counts(), pub archive: Archive = Archive() }

pub State is store.Tables

// What holds of all the rows together. No change can break it, and other proofs rest on it.
pub spec fn State.is_valid(self) -> Bool {
  @counts.is_valid() and @archive.agrees_with(@counts) and @archive.shuts_out_mismatches()
}

pub proof fn new_state_is_valid() { claim State {}.is_valid() }

pub const database = saved_state.Database<State>.new()

pub State is saved_state.Stored {
  keeps_jobs = true

  // This runs after every change, and nothing is saved if a rule is broken.
  fn rules(before: State, after: State, edit tx: saved_state.Tx) {
    stays_counted = tx.keeps_rule(
      "a counted crash is never changed or forgotten",
      after.counts.keeps_every_crash_of(before.counts),
    )
    proved require stays_counted

    counts_add_up = tx.keeps_rule(
      "each count is the number of its crashes",
      after.counts.groups_add_up(before.counts) and after.counts.builds_add_up(before.counts),
    )
    proved require counts_add_up

    keeps_first_samples = tx.keeps_rule(
      "only a developer removes a group's first complete sample",
      after.archive.lost_first_samples_only_by_deletion(before.archive),
    )
    proved require keeps_first_samples

    groups_are_listed = after.archive.groups_are_listed(before.archive, after.counts)
    tx.guard_rule("every sample belongs to a group that developers can list", groups_are_listed)

    uploads_follow_crashes = after.archive.uploads_follow_crashes(before.archive, after.counts)
    tx.guard_rule("a crash's sample goes to the group that it's counted in", uploads_follow_crashes)

    follows_marks = after.archive.follows_marks(before.archive, after.counts, before.counts)
    tx.guard_rule("a group's samples are judged by its own mark", follows_marks)

    promises_match_uploads = tx.keeps_rule(
      "a place is promised for just as long as its upload lasts",
      after.archive.promises_match_uploads(before.archive),
    )
    proved require promises_match_uploads

    tx.guard_rule(
      "the space in use is what the samples take",
      after.archive.space_adds_up(before.archive),
    )

    // Only tests skip these proofs, when they break a rule on purpose.
    if not tx.skips_proof {
      proved require after.archive.space_adds_up_exactly(before.archive)
      proved require after.archive.keeps_mismatches_of(before.archive)
      proved require if before.is_valid() { after.is_valid() }
      proved require if before.is_valid() { groups_are_listed and uploads_follow_crashes }
    }
  }
}
