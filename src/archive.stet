// Every group's samples, and the uploads that are under way.
import server/saved_state { Tx }
import server/store
import ./collection { Allowance, Collection, Sample, SampleId }
import ./counts { Crash }
import ./dump_files
import ./rejection { Rejection }
import ./signature { GroupId }
import ./summary { CrashId, Section }
import ./upload { Progress, Upload }
import ./wants

// The operator's choices.
pub data Policy {
  allowance: Allowance,
  patience: Duration,  // How long an upload keeps its place without a piece.
}

pub data UploadIndexes { deadlines: store.Due }

pub UploadIndexes is store.Indexes<CrashId, Upload> {
  fn add_keys(edit self, _crash: CrashId, upload: Upload) { @deadlines.add(upload.deadline) }
}

pub type Archive {
  pub readonly collections: store.Table<GroupId, Collection, store.OnDisk> = store.Table(),
  pub readonly uploads: store.Table<CrashId, Upload, store.InMemory, UploadIndexes> = store.Table(),
}

pub Archive is store.Tables

pub fn Archive.new() -> Archive { Archive {} }

// A group's collection is saved only once it has something to record.
pub fn Archive.collection_for(self, policy: Policy, group: GroupId) -> Collection {
  @collections.get(group) else Collection(policy.allowance)
}

// Decides what to take of a crash's dump, and promises that a place. Returns the crash's upload,
// which may have begun earlier, or none if the dump is declined.
pub fn Archive.offer(
  edit self,
  edit tx: Tx,
  policy: Policy,
  crash: Crash,
  dump: [Section],
) -> Upload? {
  if @uploads.get(crash.id) is some(begun) {
    // Asking doesn't move the deadline, so that only progress keeps a place.
    if not begun.is_overdue(tx.now) { return begun }
    @abandon(edit tx, crash.id)
  }

  var collection = @collection_for(policy, crash.group)
  if collection.finished.any(sample => sample.crash == crash.id) { return none }

  same_build = collection.samples().filter(sample => sample.build == crash.build)
  sections = wants.lacking(same_build, dump)
  if sections.is_empty() { return none }

  sample = Sample {
    id: SampleId(tx.new_id()),
    crash: crash.id,
    build: crash.build,
    sections,
    is_whole: sections.size == dump.size,
    asked_at: tx.now,
  }

  // Only a build's first whole dump is worth another sample's place.
  if collection.free_places() == 0 and not wants.has_whole_dump(same_build) {
    dump_files.remove_later(edit tx, try collection.remove_spare(tx.now))
  }

  if not collection.promise(sample) { return none }

  upload = Upload(crash.group, sample, tx.now + policy.patience)
  @collections.put(crash.group, collection)
  @uploads.insert(crash.id, upload)
  upload
}

pub fn Archive.finished_sample(self, group: GroupId, id: SampleId) -> Sample fails Rejection {
  collection = @collections.get(group) else fail Rejection.missing
  collection.finished.first_where(sample => sample.id == id) else fail Rejection.missing
}

pub fn Archive.upload_of(self, crash: CrashId, now: Moment) -> Upload fails Rejection {
  upload = @uploads.get(crash) else fail Rejection.unwanted
  if upload.is_overdue(now) { fail Rejection.unwanted }
  upload
}

// Records what a piece has done for a sample's upload.
pub fn Archive.record(
  edit self,
  edit tx: Tx,
  policy: Policy,
  crash: CrashId,
  sample: SampleId,
  progress: Progress,
) fails Rejection {
  // While the piece was being written, the upload may have ended, and another may have begun.
  if @upload_of(crash, tx.now).sample != sample { fail Rejection.unwanted }

  match progress {
    :unfinished(advanced) => @uploads.put(crash, advanced.due_at(tx.now + policy.patience))
    :finished => @finish(crash)
    :mismatched => @abandon(edit tx, crash)
  }
}

fn Archive.finish(edit self, crash: CrashId) {
  upload = @end_upload(crash)
  var collection = @collection_of(upload)
  collection.finish(upload.sample)
  @collections.put(upload.group, collection)
}

// Ends a crash's upload, and frees its place.
pub fn Archive.abandon(edit self, edit tx: Tx, crash: CrashId) {
  upload = @end_upload(crash)
  var collection = @collection_of(upload)
  dump_files.remove_later(edit tx, collection.abandon(upload.sample))
  @collections.put(upload.group, collection)
}

fn Archive.end_upload(edit self, crash: CrashId) -> Upload {
  upload = @uploads.get(crash) else panic("only an upload that's under way is ended")
  @uploads.remove(crash)
  upload
}

fn Archive.collection_of(self, upload: Upload) -> Collection {
  @collections.get(upload.group) else panic("an upload has a place in its group's collection")
}

// Checks a change to the archive before it's saved.
pub fn check_rules(before: Archive, after: Archive, edit tx: Tx) {
  promises_match = after.uploads.totals_match(
    before.uploads,
    key: upload => upload.group,
    amount: _ => 1,
    totals: after.collections,
    totals_before: before.collections,
    total: collection => collection.promised.size,
  )
  tx.guard_rule("a place is promised for just as long as its upload lasts", promises_match)

  keeps_complete_sample = after.collections.all_changes(before.collections, (_, was, now) => {
    was?.has_complete_sample() != true or now?.has_complete_sample() == true
  })

  tx.guard_rule("a group that has a complete sample keeps one", keeps_complete_sample)
}
