// One group's samples, and the rules for changing them. Other modules can't write its fields.
import server/store
import ./summary { Build, CrashId, Section }
import ./version { FixVersion }

pub type Allowance = Int where 0 <= it <= 32

// A complete sample that no other covers is kept for this long. Otherwise, with more builds than
// places, each would keep pushing out another, and the huge uploads would never stop.
const min_stay = 24h

// A report has to wait for that, and a developer's ALLOW doesn't.
pub type MinStay = applies(now: Moment) | waived

fn MinStay.is_over_for(self, sample: Sample) -> Bool {
  match self {
    :applies(now) => now >= sample.asked_at + min_stay
    :waived => true
  }
}

pub type SampleId = distinct Text

// Some or all of the sections of one crash's dump.
pub data Sample {
  id: SampleId,
  crash: CrashId,
  build: Build,
  sections: List<Section>,
  is_whole: Bool,  // It has every section of the dump. Once it's finished too, it's complete.
  asked_at: Moment,
}

pub fn Sample.size(self) -> Int { @sections.sum(section => Int(section.size)) }

spec fn Sample.exact_size(self) -> Int { @sections.sum(section => section.size) }

// What it counts for against the space. The minimum keeps the number of files and uploads bounded.
pub fn Sample.charge(self) -> Int {
  claim result == @exact_charge()

  max(@size(), 1 << 20)
}

// The same for proofs, whose sums can't overflow.
pub spec fn Sample.exact_charge(self) -> Int {
  max(@sections.sum(section => section.size), 1_048_576)
}

// Whether this sample is of the same build, and has every kind of section that the other has.
fn Sample.covers(self, other: Sample) -> Bool {
  @build == other.build
    and other.sections.all(theirs => @sections.any(ours => ours.name == theirs.name))
}

// Returns where a section starts in the sample's file, and its entry in the table.
pub fn Sample.locate(self, name: Str) -> (Int, Section)? {
  index = try @sections.find_where(section => section.name == name)
  (@sections[..index].sum(section => Int(section.size)), @sections[index])
}

pub type Collection {
  pub readonly allowance: Allowance,
  pub readonly finished: List<Sample> = [],  // The oldest is first.
  pub readonly promised: List<Sample> = [],
  pub readonly deletions: Int = 0,  // How many samples developers have deleted.
  // From the group's mark. An index can only see this row.
  pub readonly fixed_in: FixVersion? = none,
}
  // **Allowance.** Finished and promised samples never exceed it.
  claim @finished.size + @promised.size <= @allowance

  // **The first complete sample.** It's lost only if a developer deletes it.
  claim every method except [delete] { @has_same_first_sample_as(old self) }

  // `State.rules` takes a rise in this for a deletion, so nothing else may move it.
  claim every method except [delete] { @deletions == old @deletions }

  claim every method except [set_fixed_in] { @fixed_in == old @fixed_in }

  // A sample gets in only by being promised.
  claim every method except [promise] {
    every sample: Sample {
      if @holds(sample) { (old self).holds(sample) }
    }
  }

pub Collection is store.Row

pub fn Collection.new(allowance: Allowance, fixed_in: FixVersion?) -> Collection {
  Collection { allowance, fixed_in }
}

pub fn Collection.samples(self) -> List<Sample> { @finished + @promised }

pub spec fn Collection.holds(self, sample: Sample) -> Bool {
  @finished.has(sample) or @promised.has(sample)
}

pub fn Collection.free_places(self) -> Int { @allowance - @finished.size - @promised.size }

pub fn Collection.section_count(self) -> Int {
  @finished.sum(sample => sample.sections.size) + @promised.sum(sample => sample.sections.size)
}

pub spec fn Collection.exact_charge(self) -> Int {
  @finished.sum(sample => sample.exact_charge()) + @promised.sum(sample => sample.exact_charge())
}

pub fn Collection.charge(self) -> Int {
  claim result == @exact_charge()

  @finished.sum(sample => sample.charge()) + @promised.sum(sample => sample.charge())
}

// About how much making room could free here, once the samples are old enough.
pub fn Collection.spare_charge(self) -> Int {
  kept = @first_complete()?.id
  @finished.sum(sample => if kept == sample.id { 0 } else { sample.charge() })
}

// The complete sample that finished earliest. Making room never removes it, since any later one may
// be a stranger's junk.
pub fn Collection.first_complete(self) -> read Sample? {
  @finished.first_where(sample => sample.is_whole)
}

// Whether the sample that was the first complete one still is, if there was one.
pub fn Collection.has_same_first_sample_as(self, before: Collection) -> Bool {
  before.first_complete() is none or @first_complete() == before.first_complete()
}

// Whether at most one finished sample has gone, and the rest are still in the order they finished.
spec fn Collection.keeps_order_of(self, before: Collection) -> Bool {
  @finished == before.finished or any at in 0..before.finished.size {
    @finished == before.finished[..at] + before.finished[at + 1..]
  }
}

// The dump for a developer to open first, which is the largest of the newest complete one's build.
pub fn Collection.representative(self) -> SampleId? {
  // **The representative.** There's one just if there's a complete sample, and it's the best.
  claim if @finished.last_where(sample => sample.is_whole) is some(newest) {
    any at in 0..@finished.size {
      result == @finished[at].id and @is_best_of(newest.build, at, from: 0)
    }
  } else {
    result is none
  }

  newest = try @finished.find_last_where(sample => sample.is_whole)
  build = @finished[newest].build
  var best = newest
  for at in reverse 0..newest {
    invariant at <= best <= newest and @is_best_of(build, best, from: at)

    sample = @finished[at]
    if sample.is_whole and sample.build == build and sample.size() > @finished[best].size() {
      best = at
    }
  }

  @finished[best].id
}

// Whether this is a complete sample of the build, and each other is smaller, or as large and older.
// Those before `from` are left out.
spec fn Collection.is_best_of(self, build: Build, at: Int, from: Int) -> Bool {
  best = @finished.get(at) else return false
  best.is_whole and best.build == build and every index, other in @finished {
    if index >= from and other.is_whole and other.build == build {
      other.exact_size() < best.exact_size()
        or (other.exact_size() == best.exact_size() and index <= at)
    }
  }
}

// Gives a place to a sample that's yet to be uploaded. Returns false if there's none.
pub fn Collection.promise(edit self, take sample: Sample) -> Bool {
  claim result == (old @finished.size + old @promised.size < old @allowance)
  claim @promised == if result { old @promised + [old sample] } else { old @promised }
  claim @finished == old @finished
  claim @exact_charge()
    == (old self).exact_charge() + if result { (old sample).exact_charge() } else { 0 }

  if @free_places() == 0 { return false }
  @promised.push(sample)
  true
}

// Records that a promised sample has been uploaded.
pub fn Collection.finish(edit self, id: SampleId) {
  claim @free_places() == old @free_places() and @exact_charge() == (old self).exact_charge()
  claim @finished.last()?.id == id and @finished[..@finished.size - 1] == old @finished

  sample = @abandon(id)
  @finished.push(sample)
}

// Takes back a promise, and returns the sample that it was for.
pub fn Collection.abandon(edit self, id: SampleId) -> Sample {
  // **Abandoning.** It frees a place, and takes no other sample's.
  claim @free_places() == old @free_places() + 1 and result.id == id
  claim @finished == old @finished
  claim every other in old @promised { other.id == id or @promised.has(other) }
  claim @exact_charge() == (old self).exact_charge() - result.exact_charge()

  index = @promised.find_where(sample => sample.id == id) else panic("an upload has a promise")
  @promised.remove(index)
}

// Makes room, by removing the finished sample that will be missed least. Returns none if all of
// them have to stay.
pub fn Collection.remove_spare(edit self, stay: MinStay) -> Sample? {
  // **Making room.** It never removes the first complete sample, or takes back a promise.
  claim @has_same_first_sample_as(old self)
  claim @promised == old @promised and @allowance == old @allowance
  claim @keeps_order_of(old self)

  claim if result is some(removed) {
    (old @finished).has(removed) and @finished.size == old @finished.size - 1
  } else {
    @finished == old @finished
  }

  claim @exact_charge() == (old self).exact_charge() - (result?.exact_charge() else 0)

  // With no waiting, only the first complete sample has to stay.
  claim if stay is :waived and result is none {
    @finished.size == if @first_complete() is none { 0 } else { 1 }
  }

  // **Stale samples.** If any may go, the one that finished first does, whatever the time is.
  claim every at in 0..old @finished.size {
    if (old self).is_stale_spare(at)
        and every earlier in 0..at { not (old self).is_stale_spare(earlier) } {
      result == (old @finished)[at]
    }
  }

  @finished.remove(try @find_spare(stay))
}

// Whether this finished sample is stale, and isn't the first complete one.
spec fn Collection.is_stale_spare(self, at: Int) -> Bool {
  sample = @finished.get(at) else return false
  version.is_stale(sample.build.version, @fixed_in)
    and (not sample.is_whole or any earlier in 0..at { @finished[earlier].is_whole })
}

pub fn Collection.has_stale_spare(self) -> Bool { @find_stale_spare() is not none }

fn Collection.find_stale_spare(self) -> Size? {
  claim if result is some(at) { @is_stale_spare(at) }
  claim every earlier in 0..(result else @finished.size) { not @is_stale_spare(earlier) }

  kept = @finished.find_where(sample => sample.is_whole)
  for at, sample in @finished {
    if kept != at and version.is_stale(sample.build.version, @fixed_in) { return at }
  }

  none
}

fn Collection.find_spare(self, stay: MinStay) -> Size? {
  if @find_stale_spare() is some(stale) { return stale }
  if @finished.find_where(sample => not sample.is_whole) is some(partial) { return partial }
  if @finished.size < 2 { return none }

  // There are several and they're all complete, so all but the first may go.
  later = @finished[1..]
  at = try (later.find_where(sample => @finished.count(other => other.covers(sample)) > 1)
    else later.find_where(sample => stay.is_over_for(sample)))
  at + 1
}

// ## What developers can do

// Returns none if there's no such finished sample.
pub fn Collection.delete(edit self, id: SampleId) -> Sample? {
  claim every other in old @finished { other.id == id or @finished.has(other) }
  claim @keeps_order_of(old self)
  claim @exact_charge() == (old self).exact_charge() - (result?.exact_charge() else 0)

  index = try @finished.find_where(sample => sample.id == id)
  @deletions += 1
  @finished.remove(index)
}

// Removes just enough spare samples to fit, however young, and returns them in the order that they
// went. Returns none if the samples that have to stay don't fit.
pub fn Collection.set_allowance(edit self, allowance: Allowance) -> List<Sample>? {
  // **Refusing.** It's just when the promises and a complete sample don't fit, and changes nothing.
  claim (result is none)
    == (old @promised.size + min((old @finished).count(sample => sample.is_whole), 1) > allowance)
  claim if result is none { self == old self }

  // **Just enough.** No place is left free by a removal, and no promise is taken back.
  claim @promised == old @promised
  claim if result is some(removed) {
    @allowance == allowance
      and removed.size == max(old @finished.size + old @promised.size - allowance, 0)
  }

  // **Exactly those.** Each finished sample is either still here or returned.
  claim if result is some(removed) {
    is_permutation(@finished + removed, old @finished)
      and @exact_charge()
        == (old self).exact_charge() - removed.sum(sample => sample.exact_charge())
  }

  kept = @promised.size + if @first_complete() is none { 0 } else { 1 }
  if kept > allowance { return none }

  var removed = List<Sample>()
  while @finished.size + @promised.size > allowance {
    invariant is_permutation(@finished + removed, old @finished)

    spare = @remove_spare(MinStay.waived)
    prove spare is not none  // So the panic can't happen.
    removed.push(spare else panic("all but the first complete sample are spare"))
  }

  @allowance = allowance
  removed
}

pub fn Collection.set_fixed_in(edit self, fixed_in: FixVersion?) { @fixed_in = fixed_in }
