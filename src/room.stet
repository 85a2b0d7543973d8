// Finds a place and space for a sample. All of the search's rules are here. It only makes a plan,
// and changes no collection, so that no sample is removed for one that turns out not to fit.
part of archive

// What looking for room has found.
type Room =
  | found(Plan)
  | fell_short(Shortage)  // The groups were searched, and had too little to spare.
  | refused               // There's no room, and no search was made.

// A sample's promise, and what has to go for it.
data Plan {
  group: GroupId,
  sample: Sample,
  changed: Map<GroupId, Collection>,  // The collections as they'll be once it's promised.
  removed: List<Sample>,
  freed: Int,  // The space that those samples take.
}

// `own` is the group's collection. Unless `may_remove`, the sample has to fit in the room that's
// free.
fn Archive.plan_room(
  self,
  policy: Policy,
  group: GroupId,
  own: Collection,
  sample: Sample,
  may_remove: Bool,
  search: Search,
) -> Room fails NeedsLongSearch {
  proved require @is_collection_of(group, policy, own)
  claim if fails { search is :short }
  claim if succeeds and result is :found(plan) {
    plan.group == group
      and plan.sample == sample
      and plan.is_sound(self)
      and plan.fits(self, policy)
  }

  claim if own.free_places() > 0 and @has_space_for(policy, sample.sections) {
    succeeds and result is :found(_)
  }

  if sample.size() > min(policy.max_dump, policy.space) { return :refused }
  var plan = plan_place(group, own, sample, may_remove) else return :refused

  needed = @used + sample.charge() - policy.space
  if plan.freed >= needed { return :found(plan) }
  if not may_remove or @rules_out_search(needed, sample.asked_at) { return :refused }

  @search_for_space(edit plan, needed, search)
  if plan.freed >= needed { return :found(plan) }
  :fell_short(Shortage { found_at: sample.asked_at, spare: plan.freed })
}

// Starts a plan by giving the sample a place in its own group. Returns none if there's none.
fn plan_place(group: GroupId, take own: Collection, sample: Sample, may_remove: Bool) -> Plan? {
  var removed = List<Sample>()
  if own.free_places() == 0 and may_remove {
    removed.push(try own.remove_spare(MinStay.applies(sample.asked_at)))
  }

  if not own.promise(sample) { return none }
  freed = removed.sum(spare => spare.charge())
  Plan { group, sample, changed: Map.of_pairs([(group, own)]), removed, freed }
}

// ## The search for space

// It has two rounds, and walks this index backward. So the stale round is first, and in each round
// the groups with the most to spare give first.
const stale_round = 1
const general_round = 0

pub data CollectionIndexes { round_and_spare: store.Index<(Int, Int)> }

pub CollectionIndexes is store.Indexes<GroupId, Collection> {
  fn add_keys(edit self, _group: GroupId, collection: Collection) {
    spare = collection.spare_charge()
    if spare > 0 { @round_and_spare.add((general_round, spare)) }
    if collection.has_stale_spare() { @round_and_spare.add((stale_round, spare)) }
  }
}

// Adds groups' spare samples to a plan, until it frees `needed` bytes or the search has to stop.
fn Archive.search_for_space(self, edit plan: Plan, needed: Int, search: Search)
    fails NeedsLongSearch {
  proved require plan.is_sound(self)
  claim plan.is_sound(self) and plan.group == old plan.group and plan.sample == old plan.sample
  claim if fails { search is :short }

  var effort = Effort {}
  for row in @collections.all_by(it => it.round_and_spare).reversed() {
    invariant plan.is_sound(self)

    (id, round) = (row.key(), row.walk_key().0)
    if not effort.may_ask(id) { break }

    var donor = plan.changed.get(id) else @collections.get(id) else panic("it's in the index")
    section_count = donor.section_count()
    if search is :short and effort.would_be_long(section_count) { fail NeedsLongSearch { needed } }

    spares = take_spares(edit donor, round, needed - plan.freed, plan.sample.asked_at)
    if not spares.is_empty() {
      plan.add_donor(id, donor, spares)
      effort.count_donor(id, section_count)
    }

    if plan.freed >= needed or effort.is_spent(plan) { break }
  }
}

// Removes the samples that a group can give in this round, until they take `wanted` bytes.
fn take_spares(edit donor: Collection, round: Int, wanted: Int, now: Moment) -> List<Sample> {
  claim donor.has_same_first_sample_as(old donor) and donor.promised == old donor.promised
  claim donor.exact_charge()
    == (old donor).exact_charge() - result.sum(spare => spare.exact_charge())
  claim every sample: Sample {
    if donor.holds(sample) { (old donor).holds(sample) }
  }

  var spares = List<Sample>(), freed = 0
  while freed < wanted
      and (round == general_round or donor.has_stale_spare())
      and donor.remove_spare(MinStay.applies(now)) is some(spare) {
    freed += spare.charge()
    spares.push(spare)
  }

  spares
}

fn Plan.add_donor(edit self, id: GroupId, take donor: Collection, take spares: List<Sample>) {
  @changed[id] = donor
  @freed += spares.sum(spare => spare.charge())
  @removed.append(spares)
}

// ## How far a search goes

// Other changes wait while room is looked for, so only this many groups are asked to give some.
const max_donors = 1_000

// A search also stops once its plan is this large, so that it fits in a connection's memory.
const max_removals = 8_000
const max_changed_sections = 100_000

// A short search stays within these, so that it's cheap even if every caller repeats it.
const max_short_donors = 8
const max_short_sections = 1_000

// A change that fails, as when its plan doesn't fit in memory, can't record its own shortage. So
// callers take turns at long searches, and each waits until the one before it has been saved, or
// its failure has.
pub type Search = short | long

// A short search wasn't enough to find this many bytes. Its change has to be tried again, in turn.
pub data NeedsLongSearch { needed: Int }

// What a search has used of its limits. A group may come up in both rounds, and counts once.
type Effort {
  asked: Set<GroupId> = Set(),
  gave: Set<GroupId> = Set(),
  changed_sections: Int = 0,  // How many sections the groups that gave had between them.
}

// Counts a group as asked, and returns false if it's one too many.
fn Effort.may_ask(edit self, id: GroupId) -> Bool {
  _ = @asked.add(id)
  @asked.size <= max_donors
}

// Whether it takes a long search to go on to the group just asked, which has this many sections.
fn Effort.would_be_long(self, section_count: Int) -> Bool {
  @asked.size > max_short_donors or @changed_sections + section_count > max_short_sections
}

fn Effort.count_donor(edit self, id: GroupId, section_count: Int) {
  if @gave.add(id) { @changed_sections += section_count }
}

fn Effort.is_spent(self, plan: Plan) -> Bool {
  plan.removed.size >= max_removals or @changed_sections >= max_changed_sections
}

// ## Searches that failed

// What the last search learned, when it failed. A search holds up all other changes, so the
// thousands of crashes of a bad release mustn't each repeat it.
pub data Shortage {
  found_at: Moment,
  spare: Int,  // The most that's still worth searching for, in bytes.
}

// After this long, more samples may have become spare.
const shortage_lifetime = 10s

// Whether a search for this many bytes would only fail again.
fn Archive.rules_out_search(self, needed: Int, now: Moment) -> Bool {
  known = @shortage else return false
  needed > known.spare and known.found_at <= now < known.found_at + shortage_lifetime
}

// Records that room for this many bytes couldn't be made, as when memory ran out. Nothing says how
// much could have been, so half is taken to be worth trying.
pub fn Archive.note_unsaved_search(edit self, needed: Int, now: Moment) {
  if not @rules_out_search(needed, now) {
    @shortage = Shortage { found_at: now, spare: needed / 2 }
  }
}

// A search may find more than the last one did, if a new mark leaves a stale sample that can go.
fn Archive.note_new_mark(edit self, marked: Collection) {
  if marked.has_stale_spare() { @shortage = none }
}

// ## What a plan has to be

spec fn Plan.is_sound(self, archive: Archive) -> Bool {
  @removes_no_first_sample(archive)
    and @adds_one_promise(archive)
    and @adds_no_other_collection(archive)
    and @adds_no_other_sample(archive)
    and archive.growth(@changed) == @sample.exact_charge() - @freed
}

spec fn Plan.fits(self, archive: Archive, policy: Policy) -> Bool {
  archive.used + archive.growth(@changed) <= policy.space
}

spec fn Plan.removes_no_first_sample(self, archive: Archive) -> Bool {
  every id, collection in @changed {
    if archive.first_in(id) is some(first) { collection.first_complete() == first }
  }
}

// Whether its group has one more promise, and the others have as many as they had.
spec fn Plan.adds_one_promise(self, archive: Archive) -> Bool {
  @changed.has(@group) and every id, collection in @changed {
    collection.promised.size == archive.promises_in(id) + if id == @group { 1 } else { 0 }
  }
}

spec fn Plan.adds_no_other_collection(self, archive: Archive) -> Bool {
  every id, _ in @changed { id == @group or archive.collections.row(id) is not none }
}

spec fn Plan.adds_no_other_sample(self, archive: Archive) -> Bool {
  every id, collection in @changed {
    every held: Sample {
      if collection.holds(held) {
        archive.holds(id, held) or (id == @group and held == @sample)
      }
    }
  }
}
