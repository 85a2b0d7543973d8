// Every group's samples, and the uploads that are under way.
import server/saved_state { Tx }
import server/store
import ./collection { Allowance, Collection, MinStay, Sample, SampleId }
import ./counts { Counts, Crash }
import ./dump_files
import ./rejection { Rejection }
import ./shortage { Search, Shortage }
import ./signature { GroupId }
import ./summary { CrashId, Section }
import ./upload { Progress, Upload }
import ./version { FixVersion }
import ./wants

// Other changes wait while room is looked for, so only this many groups are asked to give some.
const max_donors = 1_000

// A search also stops once its plan is this large, so that it fits in a connection's memory.
const max_removals = 8_000
const max_changed_sections = 100_000

// A short search stays within these, so that it's cheap even if every caller repeats it.
const max_short_donors = 8
const max_short_sections = 1_000

// The operator's choices.
pub data Policy {
  allowance: Allowance,
  patience: Duration,  // How long an upload keeps its place without a piece.
  space: Size,         // The most that all finished and promised samples may take, in bytes.
  max_dump: Size,      // The most that one may.
}

// A search for space has two rounds, and walks this index backward, so the stale round is first.
const stale_round = 1
const general_round = 0

pub data CollectionIndexes { round_and_spare: store.Index<(Int, Int)> }

pub CollectionIndexes is store.Indexes<GroupId, Collection> {
  fn add_keys(edit self, _group: GroupId, collection: Collection) {
    spare = collection.spare_charge()
    if spare > 0 { @round_and_spare.add((general_round, spare)) }
    if collection.has_stale_spare() { @round_and_spare.add((stale_round, spare)) }
  }
}

pub data UploadIndexes { deadlines: store.Due }

pub UploadIndexes is store.Indexes<CrashId, Upload> {
  fn add_keys(edit self, _crash: CrashId, upload: Upload) { @deadlines.add(upload.deadline) }
}

// A crash's upload ended with a section that its summary didn't describe.
data Mismatch {}

pub type Archive {
  pub readonly collections: store.Table<GroupId, Collection, store.OnDisk, CollectionIndexes> =
    store.Table(),
  pub readonly uploads: store.Table<CrashId, Upload, store.InMemory, UploadIndexes> = store.Table(),
  pub readonly used: Int = 0,  // The sum of the collections' charges.
  shortage: Shortage? = none,
  // These are kept for good, since such a crash would only send the same dump again.
  mismatches: store.Table<CrashId, Mismatch, store.OnDisk> = store.Table(),
}

pub Archive is store.Tables

pub fn Archive.new() -> Archive { Archive {} }

// Returns a group's collection, which is safe to change and save. One is saved only once it has
// something to record, so until then it's made here, with this allowance and the fix that's in the
// group's mark. From then on it has its own.
pub fn Archive.collection_for(
  self,
  group: GroupId,
  allowance: Allowance,
  fixed_in: FixVersion?,
) -> Collection {
  @collections.get(group) else Collection(allowance, fixed_in)
}

// Decides what to take of a crash's dump, and promises that a place. Returns the crash's upload,
// which may have begun earlier, or none if the dump is declined.
pub fn Archive.offer(
  edit self,
  edit tx: Tx,
  policy: Policy,
  crash: Crash,
  dump: [Section],
  fixed_in: FixVersion?,
  edit search: Search,
) -> Upload? {
  // **The first complete sample.** Unlike the rule in `State.rules`, this has no exception.
  claim @has_every_first_sample_of(old self)

  // **The space.** A promise leaves the samples within it, and a declined dump adds nothing.
  claim @used <= max(old @used, policy.space)
  claim if result is none { @used <= old @used }
  claim @space_adds_up_exactly(old self)

  // **Stale and mismatched crashes.** One gets an upload that it had, if that's still in time, and
  // never another.
  claim identical(@mismatches, old @mismatches)
  claim if version.is_stale(crash.build.version, fixed_in) or (old self).has_mismatch(crash.id) {
    if old @uploads.row(crash.id) is some(begun) and not begun.is_overdue(old tx.now) {
      result == begun
    } else {
      result is none
    }
  }

  // **Asking.** Any other's new upload is for what's lacking, and isn't declined if there's room.
  claim if old @uploads.row(crash.id) is none
      and not version.is_stale(crash.build.version, fixed_in) {
    (if result is some(upload) { (old self).is_wanted(policy, crash, dump, upload.remaining) })
      and if (old self).is_welcome(policy, crash, dump) {
        result?.remaining == wants.lacking((old self).samples_like(policy, crash), dump)
      }
  }

  // The upload is for the crash's group, and no other group gets a collection.
  claim if result is some(upload) {
    upload.group == crash.group or old @uploads.row(crash.id) == upload
  }

  claim every group: GroupId {
    group == crash.group
      or (@collections.row(group) is none) == (old @collections.row(group) is none)
  }

  // Any new sample is this crash's, and is in its group.
  claim every group: GroupId {
    every sample: Sample {
      if @holds(group, sample) and not (old self).holds(group, sample) {
        group == crash.group and sample.crash == crash.id
      }
    }
  }

  // No other crash's upload is touched, and a place is promised for just this one's.
  claim @uploads.differs_only_at(old @uploads, crash.id) and @uploads.row(crash.id) == result
  claim every group: GroupId {
    @promises_in(group) - @places_held(crash.id, group)
      == (old self).promises_in(group) - (old self).places_held(crash.id, group)
  }

  if @uploads.get(crash.id) is some(begun) {
    // Asking doesn't move the deadline, so that only progress keeps a place.
    if not begun.is_overdue(tx.now) { return begun }
    @abandon(edit tx, crash.id)
  }

  // The space adds up so far, and `save_all` keeps it so. The proof is slow without this step.
  prove @space_adds_up_exactly(old self)

  if version.is_stale(crash.build.version, fixed_in) or @mismatches.has(crash.id) { return none }

  collection = @collection_for(crash.group, policy.allowance, fixed_in)
  var shortage = @shortage
  chosen = @choose(edit tx, policy, crash, dump, collection, edit shortage, edit search)
  if shortage != @shortage { @shortage = shortage }

  plan = try chosen
  @save_all(plan.changed)
  for spare in plan.removed { dump_files.remove_later(edit tx, spare) }

  upload = Upload(crash.group, plan.sample, tx.now + policy.patience)
  @uploads.insert(crash.id, upload)
  upload
}

// A sample, the collections as they'll be once it's promised, and the samples that go to make room.
data Plan { sample: Sample, changed: Map<GroupId, Collection>, removed: List<Sample> }

// Plans the best sample of a dump that there's room for.
fn Archive.choose(
  self,
  edit tx: Tx,
  policy: Policy,
  crash: Crash,
  dump: [Section],
  collection: Collection,
  edit shortage: Shortage?,
  edit search: Search,
) -> Plan? {
  proved require @is_collection_of(crash.group, policy, collection)
  claim if result is some(plan) {
    plan.sample.crash == crash.id and @is_sound(plan, policy, crash.group)
  }

  claim if result is some(plan) {
    @is_wanted(policy, crash, dump, plan.sample.sections)
      and plan.sample.build == crash.build
      and plan.sample.is_whole == (plan.sample.sections == dump)
  }

  claim if @is_welcome(policy, crash, dump) {
    result is some(plan)
      and plan.sample.sections == wants.lacking(@samples_like(policy, crash), dump)
  }

  if collection.finished.any(sample => sample.crash == crash.id) { return none }

  // Only a build's first whole dump is worth removing other samples for.
  same_build = collection.samples().filter(sample => sample.build == crash.build)
  choices = [
    (wants.lacking(same_build, dump), not wants.has_whole_dump(same_build)),
    (wants.lacking_small(same_build, dump), false),
  ]
  for (sections, may_remove) in choices {
    if sections.is_empty() { continue }
    sample = Sample {
      id: SampleId(tx.new_id()),
      crash: crash.id,
      build: crash.build,
      sections,
      is_whole: sections.size == dump.size,
      asked_at: tx.now,
    }

    plan =
      @plan_room(policy, crash.group, collection, sample, may_remove, edit shortage, edit search)
    if plan is not none { return plan }
  }

  none
}

spec fn Archive.row_for(self, policy: Policy, group: GroupId) -> Collection {
  @collections.row(group) else Collection(policy.allowance, none)
}

// Whether this is the group's collection, or else a new one for a group that has none.
spec fn Archive.is_collection_of(
  self,
  group: GroupId,
  policy: Policy,
  collection: Collection,
) -> Bool {
  collection == (@collections.row(group) else Collection(policy.allowance, collection.fixed_in))
}

// The samples, finished or promised, that a crash's group has of its build.
spec fn Archive.samples_like(self, policy: Policy, crash: Crash) -> List<Sample> {
  @row_for(policy, crash.group).samples().filter(sample => sample.build == crash.build)
}

// Whether these sections are all that's lacking of a dump, or else the small ones.
spec fn Archive.is_wanted(
  self,
  policy: Policy,
  crash: Crash,
  dump: [Section],
  sections: [Section],
) -> Bool {
  samples = @samples_like(policy, crash)
  sections == wants.lacking(samples, dump) or sections == wants.lacking_small(samples, dump)
}

pub spec fn Archive.has_mismatch(self, crash: CrashId) -> Bool {
  @mismatches.row(crash) is not none
}

// Whether a crash has given no sample and had no mismatch, and what's lacking of its dump has a
// free place and fits.
spec fn Archive.is_welcome(self, policy: Policy, crash: Crash, dump: [Section]) -> Bool {
  collection = @row_for(policy, crash.group)
  sections = wants.lacking(@samples_like(policy, crash), dump)
  sections.size > 0
    and (every sample in collection.finished { sample.crash != crash.id })
    and not @has_mismatch(crash.id)
    and collection.free_places() > 0
    and @has_space_for(policy, sections)
}

spec fn Archive.has_space_for(self, policy: Policy, sections: [Section]) -> Bool {
  size = sections.sum(section => section.size)
  size <= min(policy.max_dump, policy.space) and @used + max(size, 1_048_576) <= policy.space
}

spec fn Archive.is_sound(self, plan: Plan, policy: Policy, group: GroupId) -> Bool {
  @would_remove_no_first_sample(plan.changed)
    and @adds_one_promise(plan.changed, group)
    and @has_other_groups(plan.changed, group)
    and @adds_only(plan.changed, group, plan.sample)
    and @used + @growth(plan.changed) <= policy.space
}

pub spec fn Archive.holds(self, group: GroupId, sample: Sample) -> Bool {
  @collections.row(group) is some(collection) and collection.holds(sample)
}

spec fn Archive.first_in(self, group: GroupId) -> Sample? {
  @collections.row(group)?.first_complete()
}

// Whether every group that had a first complete sample still has the same one.
pub spec fn Archive.has_every_first_sample_of(self, before: Archive) -> Bool {
  every group: GroupId {
    if before.first_in(group) is some(first) { @first_in(group) == first }
  }
}

spec fn Archive.would_remove_no_first_sample(self, changed: Map<GroupId, Collection>) -> Bool {
  every group, collection in changed {
    if @first_in(group) is some(first) { collection.first_complete() == first }
  }
}

spec fn Archive.charge_of(self, group: GroupId) -> Int {
  @collections.row(group)?.exact_charge() else 0
}

// How much more space the samples would take with these collections.
spec fn Archive.growth(self, changed: Map<GroupId, Collection>) -> Int {
  changed.entry_list().sum(entry => entry.value.exact_charge() - @charge_of(entry.key))
}

spec fn Archive.promises_in(self, group: GroupId) -> Int {
  @collections.row(group)?.promised.size else 0
}

spec fn Archive.places_held(self, crash: CrashId, group: GroupId) -> Int {
  if @uploads.row(crash)?.group == group { 1 } else { 0 }
}

// Whether these collections have one more promise in `group`, and the same number in the others.
spec fn Archive.adds_one_promise(self, changed: Map<GroupId, Collection>, group: GroupId) -> Bool {
  changed.has(group) and every id, collection in changed {
    collection.promised.size == @promises_in(id) + if id == group { 1 } else { 0 }
  }
}

// Whether all of these groups but one have a collection already.
spec fn Archive.has_other_groups(self, changed: Map<GroupId, Collection>, group: GroupId) -> Bool {
  every id, _ in changed { id == group or @collections.row(id) is not none }
}

// Whether this is the only sample that's new in these collections, and it's in `group`.
spec fn Archive.adds_only(
  self,
  changed: Map<GroupId, Collection>,
  group: GroupId,
  added: Sample,
) -> Bool {
  every id, collection in changed {
    every sample: Sample {
      if collection.holds(sample) { @holds(id, sample) or (id == group and sample == added) }
    }
  }
}

// Finds a place and space for a sample. It changes no collection, so that no sample is removed for
// one that turns out not to fit.
fn Archive.plan_room(
  self,
  policy: Policy,
  group: GroupId,
  collection: Collection,
  sample: Sample,
  may_remove: Bool,
  edit shortage: Shortage?,
  edit search: Search,
) -> Plan? {
  proved require @is_collection_of(group, policy, collection)
  claim if result is some(plan) { plan.sample == sample and @is_sound(plan, policy, group) }
  claim if @row_for(policy, group).free_places() > 0 and @has_space_for(policy, sample.sections) {
    result is not none
  }

  if sample.size() > min(policy.max_dump, policy.space) { return none }

  now = sample.asked_at
  var own = collection
  var removed = List<Sample>()
  if own.free_places() == 0 and may_remove {
    removed.push(try own.remove_spare(MinStay.applies(now)))
  }

  if not own.promise(sample) { return none }

  var changed = Map.of_pairs([(group, own)])
  needed = @used + sample.charge() - policy.space
  var excess = needed - removed.sum(spare => spare.charge())
  if excess > 0 and may_remove {
    if shortage is some(known) and known.rules_out(needed, now) { return none }

    // A group may come up in both rounds, and counts toward the limits once.
    var asked = Set<GroupId>(), gave = Set<GroupId>(), changed_sections = 0
    for row in @collections.all_by(it => it.round_and_spare).reversed() {
      invariant @would_remove_no_first_sample(changed)
      invariant @adds_one_promise(changed, group) and @has_other_groups(changed, group)
      invariant @adds_only(changed, group, sample)
      invariant excess == @used + @growth(changed) - policy.space

      (id, takes_any) = (row.key(), row.walk_key().0 == general_round)
      _ = asked.add(id)
      if asked.size > max_donors { break }

      var donor = changed.get(id) else @collections.get(id) else panic("it's in the index")
      (section_count, removed_before) = (donor.section_count(), removed.size)
      if search is :short
          and (asked.size > max_short_donors
            or changed_sections + section_count > max_short_sections) {
        search = :cut_short(needed)
        return none
      }

      while excess > 0
          and (takes_any or donor.has_stale_spare())
          and donor.remove_spare(MinStay.applies(now)) is some(spare) {
        invariant if @first_in(id) is some(first) { donor.first_complete() == first }
        invariant @adds_one_promise(changed, group) and @has_other_groups(changed, group)
        invariant donor.promised.size == @promises_in(id) + if id == group { 1 } else { 0 }
        invariant id == group or @collections.row(id) is not none or donor.finished.size == 0
        invariant @adds_only(changed, group, sample)
        invariant every held: Sample {
          if donor.holds(held) { @holds(id, held) or (id == group and held == sample) }
        }

        invariant excess == @used + @growth(changed) - policy.space
        invariant donor.exact_charge() == (changed.get(id)?.exact_charge() else @charge_of(id))

        excess -= spare.charge()
        removed.push(spare)
        changed[id] = donor
      }

      if removed.size > removed_before and gave.add(id) { changed_sections += section_count }
      if excess <= 0 or removed.size >= max_removals or changed_sections >= max_changed_sections {
        break
      }
    }

    if excess > 0 {
      shortage = Shortage { found_at: now, spare: needed - excess }
    }
  }

  if excess > 0 { none } else { Plan { sample, changed, removed } }
}

// Records that room for this many bytes couldn't be made, as when memory ran out. Nothing says how
// much could have been, so half is taken to be worth trying.
pub fn Archive.note_unsaved_search(edit self, needed: Int, now: Moment) {
  if @shortage is some(known) and known.rules_out(needed, now) { return }
  @shortage = Shortage { found_at: now, spare: needed / 2 }
}

// Every change to a collection is saved here, which keeps `used` up to date.
fn Archive.save(edit self, group: GroupId, take collection: Collection) {
  claim @used == old @used + (old collection).exact_charge() - (old self).charge_of(group)

  @used += collection.charge() - (@collections.get(group)?.charge() else 0)
  @collections.put(group, collection)
}

fn Archive.save_all(edit self, changed: Map<GroupId, Collection>) {
  claim every group: GroupId {
    @collections.row(group) == (changed.get(group) else old @collections.row(group))
  }

  claim @used == old @used + (old self).growth(changed)
  claim @space_adds_up_exactly(old self)

  for group, collection in changed { @save(group, collection) }
}

pub fn Archive.finished_sample(self, group: GroupId, id: SampleId) -> Sample fails Rejection {
  collection = @collections.get(group) else fail Rejection.missing
  collection.finished.first_where(sample => sample.id == id) else fail Rejection.missing
}

pub fn Archive.upload_of(self, crash: CrashId, now: Moment) -> Upload fails Rejection {
  upload = @uploads.get(crash) else fail Rejection.unwanted
  if upload.is_overdue(now) { fail Rejection.unwanted }
  upload
}

// While a piece was being written, its upload may have ended, and another may have begun.
pub fn Archive.upload_for_sample(self, crash: CrashId, sample: SampleId, now: Moment) -> Upload
    fails Rejection {
  upload = @upload_of(crash, now)
  if upload.sample != sample { fail Rejection.unwanted }
  upload
}

// Records what a piece has done for a sample's upload.
pub fn Archive.record(
  edit self,
  edit tx: Tx,
  policy: Policy,
  crash: CrashId,
  sample: SampleId,
  progress: Progress,
) fails Rejection {
  claim @has_every_first_sample_of(old self)
  claim @used <= old @used
  claim before Archive.finish(_, finished) { progress is :finished and finished == crash }

  // **Mismatches.** A crash gets one just by a section that isn't the one that it described.
  claim @mismatches.differs_only_at(old @mismatches, crash)
  claim @has_mismatch(crash)
    == ((old self).has_mismatch(crash) or (succeeds and progress is :mismatched))

  upload = @upload_for_sample(crash, sample, tx.now)
  match progress {
    :unfinished(reached) =>
      @uploads.put(crash, upload.advanced_to(reached, tx.now + policy.patience))
    :finished => @finish(crash)
    :mismatched => {
      @abandon(edit tx, crash)
      @mismatches.put(crash, Mismatch {})
      tx.allow_when_full()  // This frees more than it adds.
    }
  }
}

fn Archive.finish(edit self, crash: CrashId) {
  upload = @end_upload(crash)
  var collection = @collection_of(upload)
  collection.finish(upload.sample)
  @save(upload.group, collection)
}

// Ends a crash's upload, and frees its place.
pub fn Archive.abandon(edit self, edit tx: Tx, crash: CrashId) {
  claim @has_every_first_sample_of(old self)
  claim @used < old @used and @space_adds_up_exactly(old self)
  claim @uploads.differs_only_at(old @uploads, crash) and @uploads.row(crash) is none
  claim identical(@mismatches, old @mismatches)
  claim every group: GroupId {
    (@collections.row(group) is none) == (old @collections.row(group) is none)
      and @promises_in(group)
        == (old self).promises_in(group) - (old self).places_held(crash, group)
  }

  claim every group: GroupId {
    every sample: Sample {
      if @holds(group, sample) { (old self).holds(group, sample) }
    }
  }

  upload = @end_upload(crash)
  var collection = @collection_of(upload)
  dump_files.remove_later(edit tx, collection.abandon(upload.sample))
  @save(upload.group, collection)
}

fn Archive.end_upload(edit self, crash: CrashId) -> Upload {
  upload = @uploads.get(crash) else panic("only an upload that's under way is ended")
  @uploads.remove(crash)
  upload
}

fn Archive.collection_of(self, upload: Upload) -> Collection {
  @collections.get(upload.group) else panic("an upload has a place in its group's collection")
}

pub fn Archive.delete(edit self, edit tx: Tx, group: GroupId, id: SampleId) fails Rejection {
  claim @used <= old @used

  // A deletion takes no sample but the one that it names.
  claim @collections.differs_only_at(old @collections, group)
  claim if old @collections.row(group) is some(was) {
    @collections.row(group) is some(now)
      and now.promised == was.promised
      and every other in was.finished { other.id == id or now.finished.has(other) }
  }

  var collection = @collections.get(group) else fail Rejection.missing
  dump_files.remove_later(edit tx, collection.delete(id) else fail Rejection.missing)
  @save(group, collection)
}

// Returns the samples that had to go, in the order that they went.
pub fn Archive.set_allowance(
  edit self,
  edit tx: Tx,
  group: GroupId,
  allowance: Allowance,
  fixed_in: FixVersion?,
) -> List<Sample> fails Rejection {
  claim @has_every_first_sample_of(old self)
  claim @used == old @used - if succeeds { result.sum(sample => sample.exact_charge()) } else { 0 }

  // **Lowering.** It changes no other group and no upload, and nothing at all if it's refused.
  claim @collections.differs_only_at(old @collections, group) and identical(@uploads, old @uploads)
  claim if fails { identical(self, old self) }

  // What's returned is just what the group has lost, and that's as little as fits the allowance.
  claim if succeeds {
    was = old @collections.row(group) else Collection(allowance, fixed_in)
    @collections.row(group) is some(now)
      and now.allowance == allowance
      and now.promised == was.promised
      and is_permutation(now.finished + result, was.finished)
      and result.size == max(was.finished.size + was.promised.size - allowance, 0)
  }

  var collection = @collection_for(group, allowance, fixed_in)
  removed = collection.set_allowance(allowance) else fail Rejection.taken
  for sample in removed { dump_files.remove_later(edit tx, sample) }
  @save(group, collection)
  removed
}

// Follows a change to a group's mark. If it has no collection, it's given the fix along with one.
pub fn Archive.set_fixed_in(edit self, group: GroupId, fixed_in: FixVersion?) {
  // **Marking** removes no sample.
  claim @collections.differs_only_at(old @collections, group) and @used == old @used
  claim @collections.row(group)?.finished == old @collections.row(group)?.finished
  claim @collections.row(group)?.promised == old @collections.row(group)?.promised

  var collection = @collections.get(group) else return
  collection.set_fixed_in(fixed_in)
  if collection.has_stale_spare() { @shortage = none }  // A search may now find more.
  @save(group, collection)
}

// ## Rules for a change, which `State.rules` applies

// Whether each collection's group is listed, and each upload and sample is in its crash's group.
pub spec fn Archive.agrees_with(self, counts: Counts) -> Bool {
  (every group: GroupId {
    if @collections.row(group) is not none { counts.is_listed(group) }
  })
    and every crash: CrashId {
      if @uploads.row(crash) is some(upload) { counts.counted_in(crash) == upload.group }
    }
    and every group: GroupId {
      every sample: Sample {
        if @holds(group, sample) { counts.counted_in(sample.crash) == group }
      }
    }
}

// Whether no crash that has had a mismatch has an upload.
pub spec fn Archive.shuts_out_mismatches(self) -> Bool {
  every crash: CrashId {
    if @has_mismatch(crash) { @uploads.row(crash) is none }
  }
}

pub spec fn Archive.keeps_mismatches_of(self, before: Archive) -> Bool {
  every crash: CrashId {
    if before.has_mismatch(crash) { @has_mismatch(crash) }
  }
}

pub inline fn Archive.promises_match_uploads(self, before: Archive) -> Bool {
  @uploads.totals_match(
    before.uploads,
    key: upload => upload.group,
    amount: _ => 1,
    totals: @collections,
    totals_before: before.collections,
    total: collection => collection.promised.size,
  )
}

pub inline fn Archive.groups_are_listed(self, before: Archive, counts: Counts) -> Bool {
  @collections.all_changes(before.collections, (group, _, _) => counts.groups.has(group))
}

pub inline fn Archive.uploads_follow_crashes(self, before: Archive, counts: Counts) -> Bool {
  @uploads.all_changes(before.uploads, (crash, _, now) => {
    upload = now else return true
    counts.group_of(crash) == upload.group
  })
}

pub inline fn Archive.follows_marks(
  self,
  before: Archive,
  counts: Counts,
  counts_before: Counts,
) -> Bool {
  @collections.all_changes(before.collections, (group, _, now) => {
    collection = now else return true
    collection.fixed_in == counts.fixed_in(group)
  })
    and counts.groups.all_changes(counts_before.groups, (group, was, now) => {
      fixed_in = now?.mark?.fixed_in
      if fixed_in == was?.mark?.fixed_in { return true }
      collection = @collections.get(group) else return true
      collection.fixed_in == fixed_in
    })
}

pub inline fn Archive.space_adds_up(self, before: Archive) -> Bool {
  @collections.total_change(before.collections, collection => collection.charge())
    == @used - before.used
}

// The same for proofs, which can't follow a sum of charges that might overflow.
pub spec fn Archive.space_adds_up_exactly(self, before: Archive) -> Bool {
  @collections.sum_change(before.collections, collection => collection.exact_charge())
    == @used - before.used
}

// A store's rule sees developers' changes too, so unlike `has_every_first_sample_of`, this lets a
// group lose its first complete sample if one of its samples was deleted.
pub inline fn Archive.lost_first_samples_only_by_deletion(self, before: Archive) -> Bool {
  @collections.all_changes(before.collections, (_, was, now) => {
    earlier = was else return true
    later = now else return earlier.first_complete() is none
    later.has_same_first_sample_as(earlier) or later.deletions > earlier.deletions
  })
}
