// Finds a place and space for a sample.
part of archive

// Other changes wait while room is looked for, so only this many groups are asked to give some.
const max_donors = 1_000

// A search also stops once its plan is this large, so that it fits in a connection's memory.
const max_removals = 8_000
const max_changed_sections = 100_000

// How far a change may search for space. A change that fails, as when its plan doesn't fit in
// memory, can't record its own shortage. So callers take turns at long searches, and each waits
// until the one before it has been saved, or its failure has.
pub type Search = short | long

// A short search wasn't enough to find this many bytes. Its change has to be tried again, in turn.
pub data NeedsLongSearch { needed: Int }

// A short search stays within these, so that it's cheap even if every caller repeats it.
const max_short_donors = 8
const max_short_sections = 1_000

// A search for space has two rounds, and walks this index backward, so the stale round is first.
const stale_round = 1
const general_round = 0

pub data CollectionIndexes { round_and_spare: store.Index<(Int, Int)> }

pub CollectionIndexes is store.Indexes<GroupId, Collection> {
  fn add_keys(edit self, _group: GroupId, collection: Collection) {
    spare = collection.spare_charge()
    if spare > 0 { @round_and_spare.add((general_round, spare)) }
    if collection.has_stale_spare() { @round_and_spare.add((stale_round, spare)) }
  }
}

// A sample, the collections as they'll be once it's promised, and the samples that go to make room.
data Plan { sample: Sample, changed: Map<GroupId, Collection>, removed: List<Sample> }

// Finds a place and space for a sample. It changes no collection, so that no sample is removed for
// one that turns out not to fit.
fn Archive.plan_room(
  self,
  policy: Policy,
  group: GroupId,
  collection: Collection,
  sample: Sample,
  may_remove: Bool,
  edit shortage: Shortage?,
  search: Search,
) -> Plan? fails NeedsLongSearch {
  proved require @is_collection_of(group, policy, collection)
  claim if fails { search is :short }
  claim if succeeds and result is some(plan) {
    plan.sample == sample and @is_sound(plan, policy, group)
  }

  claim if @row_for(policy, group).free_places() > 0 and @has_space_for(policy, sample.sections) {
    succeeds and result is not none
  }

  if sample.size() > min(policy.max_dump, policy.space) { return none }

  now = sample.asked_at
  var own = collection
  var removed = List<Sample>()
  if own.free_places() == 0 and may_remove {
    removed.push(try own.remove_spare(MinStay.applies(now)))
  }

  if not own.promise(sample) { return none }

  var changed = Map.of_pairs([(group, own)])
  needed = @used + sample.charge() - policy.space
  var excess = needed - removed.sum(spare => spare.charge())
  if excess > 0 and may_remove {
    if shortage is some(known) and known.rules_out(needed, now) { return none }

    // A group may come up in both rounds, and counts toward the limits once.
    var asked = Set<GroupId>(), gave = Set<GroupId>(), changed_sections = 0
    for row in @collections.all_by(it => it.round_and_spare).reversed() {
      invariant @would_remove_no_first_sample(changed)
      invariant @adds_one_promise(changed, group) and @has_other_groups(changed, group)
      invariant @adds_only(changed, group, sample)
      invariant excess == @used + @growth(changed) - policy.space

      (id, takes_any) = (row.key(), row.walk_key().0 == general_round)
      _ = asked.add(id)
      if asked.size > max_donors { break }

      var donor = changed.get(id) else @collections.get(id) else panic("it's in the index")
      (section_count, removed_before) = (donor.section_count(), removed.size)
      if search is :short
          and (asked.size > max_short_donors
            or changed_sections + section_count > max_short_sections) {
        fail NeedsLongSearch { needed }
      }

      while excess > 0
          and (takes_any or donor.has_stale_spare())
          and donor.remove_spare(MinStay.applies(now)) is some(spare) {
        invariant if @first_in(id) is some(first) { donor.first_complete() == first }
        invariant @adds_one_promise(changed, group) and @has_other_groups(changed, group)
        invariant donor.promised.size == @promises_in(id) + if id == group { 1 } else { 0 }
        invariant id == group or @collections.row(id) is not none or donor.finished.size == 0
        invariant @adds_only(changed, group, sample)
        invariant every held: Sample {
          if donor.holds(held) { @holds(id, held) or (id == group and held == sample) }
        }

        invariant excess == @used + @growth(changed) - policy.space
        invariant donor.exact_charge() == (changed.get(id)?.exact_charge() else @charge_of(id))

        excess -= spare.charge()
        removed.push(spare)
        changed[id] = donor
      }

      if removed.size > removed_before and gave.add(id) { changed_sections += section_count }
      if excess <= 0 or removed.size >= max_removals or changed_sections >= max_changed_sections {
        break
      }
    }

    if excess > 0 {
      shortage = Shortage { found_at: now, spare: needed - excess }
    }
  }

  if excess > 0 { none } else { Plan { sample, changed, removed } }
}

// Records that room for this many bytes couldn't be made, as when memory ran out. Nothing says how
// much could have been, so half is taken to be worth trying.
pub fn Archive.note_unsaved_search(edit self, needed: Int, now: Moment) {
  if @shortage is some(known) and known.rules_out(needed, now) { return }
  @shortage = Shortage { found_at: now, spare: needed / 2 }
}

// ## Searches that failed
// What the last search for space learned, when it failed. A search holds up all other changes, so
// the thousands of crashes of a bad release mustn't each repeat it.

// After this long, more samples may have become spare.
const lifetime = 10s

pub data Shortage {
  found_at: Moment,
  spare: Int,  // The most that's still worth searching for, in bytes.
}

// Whether a search for this many bytes would only fail again.
pub fn Shortage.rules_out(self, needed: Int, now: Moment) -> Bool {
  needed > @spare and @found_at <= now < @found_at + lifetime
}

// ## What a plan has to be

spec fn Archive.is_sound(self, plan: Plan, policy: Policy, group: GroupId) -> Bool {
  @would_remove_no_first_sample(plan.changed)
    and @adds_one_promise(plan.changed, group)
    and @has_other_groups(plan.changed, group)
    and @adds_only(plan.changed, group, plan.sample)
    and @used + @growth(plan.changed) <= policy.space
}

spec fn Archive.would_remove_no_first_sample(self, changed: Map<GroupId, Collection>) -> Bool {
  every group, collection in changed {
    if @first_in(group) is some(first) { collection.first_complete() == first }
  }
}

// Whether these collections have one more promise in `group`, and the same number in the others.
spec fn Archive.adds_one_promise(self, changed: Map<GroupId, Collection>, group: GroupId) -> Bool {
  changed.has(group) and every id, collection in changed {
    collection.promised.size == @promises_in(id) + if id == group { 1 } else { 0 }
  }
}

// Whether all of these groups but one have a collection already.
spec fn Archive.has_other_groups(self, changed: Map<GroupId, Collection>, group: GroupId) -> Bool {
  every id, _ in changed { id == group or @collections.row(id) is not none }
}

// Whether this is the only sample that's new in these collections, and it's in `group`.
spec fn Archive.adds_only(
  self,
  changed: Map<GroupId, Collection>,
  group: GroupId,
  added: Sample,
) -> Bool {
  every id, collection in changed {
    every sample: Sample {
      if collection.holds(sample) { @holds(id, sample) or (id == group and sample == added) }
    }
  }
}
