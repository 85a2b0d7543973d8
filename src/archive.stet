// Every group's samples, and the uploads that are under way.
import server/saved_state { Tx }
import server/store
import ./collection { Allowance, Collection, Sample, SampleId }
import ./counts { Crash }
import ./rejection { Rejection }
import ./signature { GroupId }
import ./summary { CrashId, Section }
import ./upload { Progress, Upload }
import ./wants

// The operator's choices.
pub data Policy { allowance: Allowance }

pub type Archive {
  collections: store.Table<GroupId, Collection, store.OnDisk> = store.Table(),
  pub readonly uploads: store.Table<CrashId, Upload> = store.Table(),
}

pub Archive is store.Tables

pub fn Archive.new() -> Archive { Archive {} }

// Decides what to take of a crash's dump, and promises that a place. Returns the crash's upload,
// which may have begun earlier, or none if the dump is declined.
pub fn Archive.offer(
  edit self,
  edit tx: Tx,
  policy: Policy,
  crash: Crash,
  dump: [Section],
) -> Upload? {
  if @uploads.get(crash.id) is some(begun) { return begun }

  var collection = @collections.get(crash.group) else Collection(policy.allowance)
  if collection.finished.any(sample => sample.crash == crash.id) { return none }

  same_build = collection.samples().filter(sample => sample.build == crash.build)
  sections = wants.lacking(same_build, dump)
  if sections.is_empty() { return none }

  sample = Sample {
    id: SampleId(tx.new_id()),
    crash: crash.id,
    build: crash.build,
    sections,
    is_whole: sections.size == dump.size,
    asked_at: tx.now,
  }

  if not collection.promise(sample) { return none }

  upload = Upload(crash.group, sample)
  @collections.put(crash.group, collection)
  @uploads.insert(crash.id, upload)
  upload
}

pub fn Archive.upload_of(self, crash: CrashId) -> Upload fails Rejection {
  @uploads.get(crash) else fail Rejection.unwanted
}

// Records what a piece has done for a sample's upload.
pub fn Archive.record(edit self, crash: CrashId, sample: SampleId, progress: Progress)
    fails Rejection {
  // While the piece was being written, the upload may have ended, and another may have begun.
  upload = @upload_of(crash)
  if upload.sample != sample { fail Rejection.unwanted }

  match progress {
    :unfinished(advanced) => @uploads.put(crash, advanced)
    :finished => @finish(crash, upload)
    :mismatched => @abandon(crash, upload)
  }
}

fn Archive.finish(edit self, crash: CrashId, upload: Upload) {
  var collection = @collection_of(upload)
  collection.finish(upload.sample)
  @collections.put(upload.group, collection)
  @uploads.remove(crash)
}

fn Archive.abandon(edit self, crash: CrashId, upload: Upload) {
  var collection = @collection_of(upload)
  _ = collection.abandon(upload.sample)
  @collections.put(upload.group, collection)
  @uploads.remove(crash)
}

fn Archive.collection_of(self, upload: Upload) -> Collection {
  @collections.get(upload.group) else panic("an upload has a place in its group's collection")
}

// Checks a change to the archive before it's saved.
pub fn check_rules(before: Archive, after: Archive, edit tx: Tx) {
  promises_match = after.uploads.totals_match(
    before.uploads,
    key: upload => upload.group,
    amount: _ => 1,
    totals: after.collections,
    totals_before: before.collections,
    total: collection => collection.promised.size,
  )
  tx.guard_rule("a place is promised for just as long as its upload lasts", promises_match)
}
