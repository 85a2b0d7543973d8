// What has to hold of the archive, for its own claims and for the store's rules.
part of archive

// ## Terms for claims

pub spec fn Archive.has_mismatch(self, crash: CrashId) -> Bool {
  @mismatches.row(crash) is not none
}

pub spec fn Archive.holds(self, group: GroupId, sample: Sample) -> Bool {
  @collections.row(group) is some(collection) and collection.holds(sample)
}

spec fn Archive.first_in(self, group: GroupId) -> Sample? {
  @collections.row(group)?.first_complete()
}

// Whether every group that had a first complete sample still has the same one.
pub spec fn Archive.has_every_first_sample_of(self, before: Archive) -> Bool {
  every group: GroupId {
    if before.first_in(group) is some(first) { @first_in(group) == first }
  }
}

spec fn Archive.charge_of(self, group: GroupId) -> Int {
  @collections.row(group)?.exact_charge() else 0
}

// How much more space the samples would take with these collections.
spec fn Archive.growth(self, changed: Map<GroupId, Collection>) -> Int {
  changed.entry_list().sum(entry => entry.value.exact_charge() - @charge_of(entry.key))
}

spec fn Archive.promises_in(self, group: GroupId) -> Int {
  @collections.row(group)?.promised.size else 0
}

spec fn Archive.places_held(self, crash: CrashId, group: GroupId) -> Int {
  if @uploads.row(crash)?.group == group { 1 } else { 0 }
}

// ## Rules for a change, which `State.rules` applies

// Whether each collection's group is listed, and each upload and sample is in its crash's group.
pub spec fn Archive.agrees_with(self, counts: Counts) -> Bool {
  (every group: GroupId {
    if @collections.row(group) is not none { counts.is_listed(group) }
  })
    and every crash: CrashId {
      if @uploads.row(crash) is some(upload) { counts.counted_in(crash) == upload.group }
    }
    and every group: GroupId {
      every sample: Sample {
        if @holds(group, sample) { counts.counted_in(sample.crash) == group }
      }
    }
}

// Whether no crash that has had a mismatch has an upload.
pub spec fn Archive.shuts_out_mismatches(self) -> Bool {
  every crash: CrashId {
    if @has_mismatch(crash) { @uploads.row(crash) is none }
  }
}

pub spec fn Archive.keeps_mismatches_of(self, before: Archive) -> Bool {
  every crash: CrashId {
    if before.has_mismatch(crash) { @has_mismatch(crash) }
  }
}

pub inline fn Archive.promises_match_uploads(self, before: Archive) -> Bool {
  @uploads.totals_match(
    before.uploads,
    key: upload => upload.group,
    amount: _ => 1,
    totals: @collections,
    totals_before: before.collections,
    total: collection => collection.promised.size,
  )
}

pub inline fn Archive.groups_are_listed(self, before: Archive, counts: Counts) -> Bool {
  @collections.all_changes(before.collections, (group, _, _) => counts.groups.has(group))
}

pub inline fn Archive.uploads_follow_crashes(self, before: Archive, counts: Counts) -> Bool {
  @uploads.all_changes(before.uploads, (crash, _, now) => {
    upload = now else return true
    counts.group_of(crash) == upload.group
  })
}

pub inline fn Archive.follows_marks(
  self,
  before: Archive,
  counts: Counts,
  counts_before: Counts,
) -> Bool {
  @collections.all_changes(before.collections, (group, _, now) => {
    collection = now else return true
    collection.fixed_in == counts.fixed_in(group)
  })
    and counts.groups.all_changes(counts_before.groups, (group, was, now) => {
      fixed_in = now?.mark?.fixed_in
      if fixed_in == was?.mark?.fixed_in { return true }
      collection = @collections.get(group) else return true
      collection.fixed_in == fixed_in
    })
}

pub inline fn Archive.space_adds_up(self, before: Archive) -> Bool {
  @collections.total_change(before.collections, collection => collection.charge())
    == @used - before.used
}

// The same for proofs, which can't follow a sum of charges that might overflow.
pub spec fn Archive.space_adds_up_exactly(self, before: Archive) -> Bool {
  @collections.sum_change(before.collections, collection => collection.exact_charge())
    == @used - before.used
}

// A store's rule sees developers' changes too, so unlike `has_every_first_sample_of`, this lets a
// group lose its first complete sample if one of its samples was deleted.
pub inline fn Archive.lost_first_samples_only_by_deletion(self, before: Archive) -> Bool {
  @collections.all_changes(before.collections, (_, was, now) => {
    earlier = was else return true
    later = now else return earlier.first_complete() is none
    later.has_same_first_sample_as(earlier) or later.deletions > earlier.deletions
  })
}
