// What a crash is asked for, and the promise of a place for it.
part of archive

// Decides what to take of a crash's dump, and promises that a place. Returns the crash's upload,
// which may have begun earlier, or none if the dump is declined.
pub fn Archive.offer(
  edit self,
  edit tx: Tx,
  policy: Policy,
  crash: Crash,
  dump: [Section],
  fixed_in: FixVersion?,
  search: Search,
) -> Upload? fails NeedsLongSearch {
  claim if fails { search is :short }

  // **The first complete sample.** Unlike the rule in `State.rules`, this has no exception.
  claim @has_every_first_sample_of(old self)

  // **The space.** A promise leaves the samples within it, and a declined dump adds nothing.
  claim @used <= max(old @used, policy.space)
  claim if fails or result is none { @used <= old @used }
  claim @space_adds_up_exactly(old self)

  // **Stale and mismatched crashes.** One gets an upload that it had, if that's still in time, and
  // never another.
  claim identical(@mismatches, old @mismatches)
  claim if version.is_stale(crash.build.version, fixed_in) or (old self).has_mismatch(crash.id) {
    if old @uploads.row(crash.id) is some(begun) and not begun.is_overdue(old tx.now) {
      succeeds and result == begun
    } else {
      succeeds and result is none
    }
  }

  // **Asking.** Any other's new upload is for what's lacking, and isn't declined if there's room.
  claim if old @uploads.row(crash.id) is none
      and not version.is_stale(crash.build.version, fixed_in) {
    (if succeeds and result is some(upload) {
      (old self).is_wanted(policy, crash, dump, upload.remaining)
    })
      and if (old self).is_welcome(policy, crash, dump) {
        succeeds
          and result?.remaining == wants.lacking((old self).samples_like(policy, crash), dump)
      }
  }

  // The upload is for the crash's group, and no other group gets a collection.
  claim if succeeds and result is some(upload) {
    upload.group == crash.group or old @uploads.row(crash.id) == upload
  }

  claim every group: GroupId {
    group == crash.group
      or (@collections.row(group) is none) == (old @collections.row(group) is none)
  }

  // Any new sample is this crash's, and is in its group.
  claim every group: GroupId {
    every sample: Sample {
      if @holds(group, sample) and not (old self).holds(group, sample) {
        group == crash.group and sample.crash == crash.id
      }
    }
  }

  // No other crash's upload is touched, and a place is promised for just this one's.
  claim @uploads.differs_only_at(old @uploads, crash.id)
    and @uploads.row(crash.id) == if succeeds { result } else { none }
  claim every group: GroupId {
    @promises_in(group) - @places_held(crash.id, group)
      == (old self).promises_in(group) - (old self).places_held(crash.id, group)
  }

  if @uploads.get(crash.id) is some(begun) {
    // Asking doesn't move the deadline, so that only progress keeps a place.
    if not begun.is_overdue(tx.now) { return begun }
    @abandon(edit tx, crash.id)
  }

  // The space adds up so far, and `save_all` keeps it so. The proof is slow without this step.
  prove @space_adds_up_exactly(old self)

  if version.is_stale(crash.build.version, fixed_in) or @mismatches.has(crash.id) { return none }

  collection = @collection_for(crash.group, policy.allowance, fixed_in)
  plan = try @choose(edit tx, policy, crash, dump, collection, search)
  @save_all(plan.changed)
  for spare in plan.removed { dump_files.remove_later(edit tx, spare) }

  upload = Upload(crash.group, plan.sample, tx.now + policy.patience)
  @uploads.insert(crash.id, upload)
  upload
}

// Plans the best sample of a dump that there's room for. All that it changes is the shortage.
fn Archive.choose(
  edit self,
  edit tx: Tx,
  policy: Policy,
  crash: Crash,
  dump: [Section],
  collection: Collection,
  search: Search,
) -> Plan? fails NeedsLongSearch {
  proved require @is_collection_of(crash.group, policy, collection)
  claim identical(self, Archive { ..old self, shortage: @shortage })
  claim if fails { search is :short }
  claim if succeeds and result is some(plan) {
    plan.group == crash.group
      and plan.sample.crash == crash.id
      and plan.is_sound(self)
      and plan.fits(self, policy)
  }

  claim if succeeds and result is some(plan) {
    @is_wanted(policy, crash, dump, plan.sample.sections)
      and plan.sample.build == crash.build
      and plan.sample.is_whole == (plan.sample.sections == dump)
  }

  claim if @is_welcome(policy, crash, dump) {
    succeeds
      and result is some(plan)
      and plan.sample.sections == wants.lacking(@samples_like(policy, crash), dump)
  }

  if collection.finished.any(sample => sample.crash == crash.id) { return none }

  // Only a build's first whole dump is worth removing other samples for.
  same_build = collection.samples().filter(sample => sample.build == crash.build)
  choices = [
    (wants.lacking(same_build, dump), not wants.has_whole_dump(same_build)),
    (wants.lacking_small(same_build, dump), false),
  ]
  for (sections, may_remove) in choices {
    if sections.is_empty() { continue }
    sample = Sample {
      id: SampleId(tx.new_id()),
      crash: crash.id,
      build: crash.build,
      sections,
      is_whole: sections.size == dump.size,
      asked_at: tx.now,
    }

    match take @plan_room(policy, crash.group, collection, sample, may_remove, search) {
      :found(plan) => return plan
      :fell_short(shortage) => @shortage = shortage
      :refused => {}
    }
  }

  none
}

// ## What has to be asked for

spec fn Archive.row_for(self, policy: Policy, group: GroupId) -> Collection {
  @collections.row(group) else Collection(policy.allowance, none)
}

// Whether this is the group's collection, or else a new one for a group that has none.
spec fn Archive.is_collection_of(
  self,
  group: GroupId,
  policy: Policy,
  collection: Collection,
) -> Bool {
  collection == (@collections.row(group) else Collection(policy.allowance, collection.fixed_in))
}

// The samples, finished or promised, that a crash's group has of its build.
spec fn Archive.samples_like(self, policy: Policy, crash: Crash) -> List<Sample> {
  @row_for(policy, crash.group).samples().filter(sample => sample.build == crash.build)
}

// Whether these sections are all that's lacking of a dump, or else the small ones.
spec fn Archive.is_wanted(
  self,
  policy: Policy,
  crash: Crash,
  dump: [Section],
  sections: [Section],
) -> Bool {
  samples = @samples_like(policy, crash)
  sections == wants.lacking(samples, dump) or sections == wants.lacking_small(samples, dump)
}

// Whether a crash has given no sample and had no mismatch, and what's lacking of its dump has a
// free place and fits.
spec fn Archive.is_welcome(self, policy: Policy, crash: Crash, dump: [Section]) -> Bool {
  collection = @row_for(policy, crash.group)
  sections = wants.lacking(@samples_like(policy, crash), dump)
  sections.size > 0
    and (every sample in collection.finished { sample.crash != crash.id })
    and not @has_mismatch(crash.id)
    and collection.free_places() > 0
    and @has_space_for(policy, sections)
}

spec fn Archive.has_space_for(self, policy: Policy, sections: [Section]) -> Bool {
  size = sections.sum(section => section.size)
  size <= min(policy.max_dump, policy.space) and @used + max(size, 1_048_576) <= policy.space
}
