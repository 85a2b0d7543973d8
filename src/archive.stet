// Every group's samples, and the uploads that are under way.
part offering, room, archive_rules

import server/saved_state { Tx }
import server/store
import ./collection { Allowance, Collection, MinStay, Sample, SampleId }
import ./counts { Counts, Crash }
import ./dump_files
import ./rejection { Rejection }
import ./signature { GroupId }
import ./summary { CrashId, Section }
import ./upload { Progress, Upload }
import ./version { FixVersion }
import ./wants

// The operator's choices.
pub data Policy {
  allowance: Allowance,
  patience: Duration,  // How long an upload keeps its place without a piece.
  space: Size,         // The most that all finished and promised samples may take, in bytes.
  max_dump: Size,      // The most that one may.
}

pub data UploadIndexes { deadlines: store.Due }

pub UploadIndexes is store.Indexes<CrashId, Upload> {
  fn add_keys(edit self, _crash: CrashId, upload: Upload) { @deadlines.add(upload.deadline) }
}

// A crash's upload ended with a section that its summary didn't describe.
data Mismatch {}

pub type Archive {
  pub readonly collections: store.Table<GroupId, Collection, store.OnDisk, CollectionIndexes> =
    store.Table(),
  pub readonly uploads: store.Table<CrashId, Upload, store.InMemory, UploadIndexes> = store.Table(),
  pub readonly used: Int = 0,  // The sum of the collections' charges.
  shortage: Shortage? = none,
  // These are kept for good, since such a crash would only send the same dump again.
  mismatches: store.Table<CrashId, Mismatch, store.OnDisk> = store.Table(),
}

pub Archive is store.Tables

pub fn Archive.new() -> Archive { Archive {} }

// Returns a group's collection, which is safe to change and save. One is saved only once it has
// something to record, so until then it's made here, with this allowance and the fix that's in the
// group's mark. From then on it has its own.
pub fn Archive.collection_for(
  self,
  group: GroupId,
  allowance: Allowance,
  fixed_in: FixVersion?,
) -> Collection {
  @collections.get(group) else Collection(allowance, fixed_in)
}

// Every change to a collection is saved here, which keeps `used` up to date.
fn Archive.save(edit self, group: GroupId, take collection: Collection) {
  claim @used == old @used + (old collection).exact_charge() - (old self).charge_of(group)

  @used += collection.charge() - (@collections.get(group)?.charge() else 0)
  @collections.put(group, collection)
}

fn Archive.save_all(edit self, changed: Map<GroupId, Collection>) {
  claim every group: GroupId {
    @collections.row(group) == (changed.get(group) else old @collections.row(group))
  }

  claim @used == old @used + (old self).growth(changed)
  claim @space_adds_up_exactly(old self)

  for group, collection in changed { @save(group, collection) }
}

pub fn Archive.finished_sample(self, group: GroupId, id: SampleId) -> Sample fails Rejection {
  collection = @collections.get(group) else fail Rejection.missing
  collection.finished.first_where(sample => sample.id == id) else fail Rejection.missing
}

pub fn Archive.upload_of(self, crash: CrashId, now: Moment) -> Upload fails Rejection {
  upload = @uploads.get(crash) else fail Rejection.unwanted
  if upload.is_overdue(now) { fail Rejection.unwanted }
  upload
}

// While a piece was being written, its upload may have ended, and another may have begun.
pub fn Archive.upload_for_sample(self, crash: CrashId, sample: SampleId, now: Moment) -> Upload
    fails Rejection {
  upload = @upload_of(crash, now)
  if upload.sample != sample { fail Rejection.unwanted }
  upload
}

// Records what a piece has done for a sample's upload.
pub fn Archive.record(
  edit self,
  edit tx: Tx,
  policy: Policy,
  crash: CrashId,
  sample: SampleId,
  progress: Progress,
) fails Rejection {
  claim @has_every_first_sample_of(old self)
  claim @used <= old @used
  claim before Archive.finish(_, finished) { progress is :finished and finished == crash }

  // **Mismatches.** A crash gets one just by a section that isn't the one that it described.
  claim @mismatches.differs_only_at(old @mismatches, crash)
  claim @has_mismatch(crash)
    == ((old self).has_mismatch(crash) or (succeeds and progress is :mismatched))

  upload = @upload_for_sample(crash, sample, tx.now)
  match progress {
    :unfinished(reached) =>
      @uploads.put(crash, upload.advanced_to(reached, tx.now + policy.patience))
    :finished => @finish(crash)
    :mismatched => {
      @abandon(edit tx, crash)
      @mismatches.put(crash, Mismatch {})
      tx.allow_when_full()  // This frees more than it adds.
    }
  }
}

fn Archive.finish(edit self, crash: CrashId) {
  upload = @end_upload(crash)
  var collection = @collection_of(upload)
  collection.finish(upload.sample)
  @save(upload.group, collection)
}

// Ends a crash's upload, and frees its place.
pub fn Archive.abandon(edit self, edit tx: Tx, crash: CrashId) {
  claim @has_every_first_sample_of(old self)
  claim @used < old @used and @space_adds_up_exactly(old self)
  claim @uploads.differs_only_at(old @uploads, crash) and @uploads.row(crash) is none
  claim identical(@mismatches, old @mismatches)
  claim every group: GroupId {
    (@collections.row(group) is none) == (old @collections.row(group) is none)
      and @promises_in(group)
        == (old self).promises_in(group) - (old self).places_held(crash, group)
  }

  claim every group: GroupId {
    every sample: Sample {
      if @holds(group, sample) { (old self).holds(group, sample) }
    }
  }

  upload = @end_upload(crash)
  var collection = @collection_of(upload)
  dump_files.remove_later(edit tx, collection.abandon(upload.sample))
  @save(upload.group, collection)
}

fn Archive.end_upload(edit self, crash: CrashId) -> Upload {
  upload = @uploads.get(crash) else panic("only an upload that's under way is ended")
  @uploads.remove(crash)
  upload
}

fn Archive.collection_of(self, upload: Upload) -> Collection {
  @collections.get(upload.group) else panic("an upload has a place in its group's collection")
}

pub fn Archive.delete(edit self, edit tx: Tx, group: GroupId, id: SampleId) fails Rejection {
  claim @used <= old @used

  // A deletion takes no sample but the one that it names.
  claim @collections.differs_only_at(old @collections, group)
  claim if old @collections.row(group) is some(was) {
    @collections.row(group) is some(now)
      and now.promised == was.promised
      and every other in was.finished { other.id == id or now.finished.has(other) }
  }

  var collection = @collections.get(group) else fail Rejection.missing
  dump_files.remove_later(edit tx, collection.delete(id) else fail Rejection.missing)
  @save(group, collection)
}

// Returns the samples that had to go, in the order that they went.
pub fn Archive.set_allowance(
  edit self,
  edit tx: Tx,
  group: GroupId,
  allowance: Allowance,
  fixed_in: FixVersion?,
) -> List<Sample> fails Rejection {
  claim @has_every_first_sample_of(old self)
  claim @used == old @used - if succeeds { result.sum(sample => sample.exact_charge()) } else { 0 }

  // **Lowering.** It changes no other group and no upload, and nothing at all if it's refused.
  claim @collections.differs_only_at(old @collections, group) and identical(@uploads, old @uploads)
  claim if fails { identical(self, old self) }

  // What's returned is just what the group has lost, and that's as little as fits the allowance.
  claim if succeeds {
    was = old @collections.row(group) else Collection(allowance, fixed_in)
    @collections.row(group) is some(now)
      and now.allowance == allowance
      and now.promised == was.promised
      and is_permutation(now.finished + result, was.finished)
      and result.size == max(was.finished.size + was.promised.size - allowance, 0)
  }

  var collection = @collection_for(group, allowance, fixed_in)
  removed = collection.set_allowance(allowance) else fail Rejection.taken
  for sample in removed { dump_files.remove_later(edit tx, sample) }
  @save(group, collection)
  removed
}

// Follows a change to a group's mark. If it has no collection, it's given the fix along with one.
pub fn Archive.set_fixed_in(edit self, group: GroupId, fixed_in: FixVersion?) {
  // **Marking** removes no sample.
  claim @collections.differs_only_at(old @collections, group) and @used == old @used
  claim @collections.row(group)?.finished == old @collections.row(group)?.finished
  claim @collections.row(group)?.promised == old @collections.row(group)?.promised

  var collection = @collections.get(group) else return
  collection.set_fixed_in(fixed_in)
  @note_new_mark(collection)
  @save(group, collection)
}
