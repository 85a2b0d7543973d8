// The counts of crashes. They're kept apart from the samples, so that they never depend on them.
import json { Json }
import server/store
import ./rejection { Rejection }
import ./signature { GroupId, Signature }
import ./summary { Build, CrashId, Summary }
import ./version { FixVersion }

// A summary, with all that the counts need worked out before the change that saves it.
pub data Crash {
  id: CrashId,
  fingerprint: [u8; 32],
  signature: Signature,
  group: GroupId,
  build: Build,
}

pub fn Crash.new(summary: Summary) -> Crash {
  signature = Signature.of_stack(summary.stack)
  Crash {
    id: summary.crash,
    fingerprint: summary.fingerprint(),
    signature,
    group: signature.group(),
    build: summary.build(),
  }
}

// The record that a crash has been counted.
data Receipt { fingerprint: [u8; 32], group: GroupId, build: Build }

pub data Tally is Json { crashes: Int, first_seen: Moment, last_seen: Moment }

// A developer's word that a group's bug is fixed, and how many crashes have belied it since.
pub data Mark { fixed_in: FixVersion, returns: Size = 0 }

pub data Group { signature: Signature, tally: Tally, mark: Mark? = none }

pub type GroupState = open | fixed | returned

pub fn Group.state(self) -> GroupState {
  claim (result is :open) == (@mark is none)
  claim (result is :fixed) == (@mark?.returns == 0)

  mark = @mark else return :open
  if mark.returns > 0 { :returned } else { :fixed }
}

pub data GroupIndexes { crashes: store.Index<Int> }

pub GroupIndexes is store.Indexes<GroupId, Group> {
  fn add_keys(edit self, _id: GroupId, group: Group) { @crashes.add(group.tally.crashes) }
}

pub type Counts {
  // These are kept for good, so that a repeat is recognized however late it comes.
  receipts: store.Table<CrashId, Receipt, store.OnDisk> = store.Table(),
  pub readonly groups: store.Table<GroupId, Group, store.OnDisk, GroupIndexes> = store.Table(),
  pub readonly builds: store.Table<(GroupId, Build), Tally, store.OnDisk> = store.Table(),
}

pub Counts is store.Tables

pub fn Counts.new() -> Counts { Counts {} }

pub fn Counts.check_has_group(self, group: GroupId) fails Rejection {
  if not @groups.has(group) { fail Rejection.missing }
}

// Returns none if the crash hasn't been counted.
pub fn Counts.group_of(self, crash: CrashId) -> GroupId? { @receipts.get(crash)?.group }

// Returns none if the group has no mark.
pub fn Counts.fixed_in(self, group: GroupId) -> FixVersion? { @groups.get(group)?.mark?.fixed_in }

pub spec fn Counts.counted_in(self, crash: CrashId) -> GroupId? { @receipts.row(crash)?.group }

pub spec fn Counts.is_listed(self, group: GroupId) -> Bool { @groups.row(group) is not none }

// Whether each crash is counted in a group that developers can list.
pub spec fn Counts.is_valid(self) -> Bool {
  every crash: CrashId {
    if @counted_in(crash) is some(group) { @is_listed(group) }
  }
}

spec fn Counts.in_group(self, group: GroupId) -> Int { @groups.row(group)?.tally.crashes else 0 }

spec fn Counts.in_build(self, group: GroupId, build: Build) -> Int {
  @builds.row((group, build))?.crashes else 0
}

pub spec fn Counts.mark_of(self, group: GroupId) -> Mark? { @groups.row(group)?.mark }

// Whether the marks are as they were, but for one more return if this crash is one.
spec fn Counts.adds_any_return(self, before: Counts, crash: Crash) -> Bool {
  @groups.differs_only_at(before.groups, crash.group) and match before.mark_of(crash.group) {
    none => @mark_of(crash.group) is none
    some(was) => @mark_of(crash.group) is some(now)
      and now.fixed_in == was.fixed_in
      and now.returns - was.returns
        == if version.standing(crash.build.version, was.fixed_in) is :current { 1 } else { 0 }
  }
}

// Whether two sets of counts have the same record of this crash, or both have none.
pub spec fn Counts.agrees_on(self, other: Counts, crash: CrashId) -> Bool {
  @receipts.row(crash) == other.receipts.row(crash)
}

// Whether another crash has been counted with this one's id.
pub spec fn Counts.conflicts_with(self, crash: Crash) -> Bool {
  @receipts.row(crash.id) is some(earlier) and earlier.fingerprint != crash.fingerprint
}

// Whether these counts have the crash, and it added one to them just if `before` didn't have it.
pub spec fn Counts.counted_once(self, before: Counts, crash: Crash) -> Bool {
  if before.counted_in(crash.id) is none {
    @counted_in(crash.id) == crash.group
      and @in_group(crash.group) == before.in_group(crash.group) + 1
      and @in_build(crash.group, crash.build) == before.in_build(crash.group, crash.build) + 1
      and @adds_any_return(before, crash)
  } else {
    identical(self, before)
  }
}

// Counts a crash unless it has been counted already, and returns whether it was new.
pub fn Counts.add(edit self, crash: Crash, now: Moment) -> Bool fails Rejection {
  // **Counted once.** A new id adds one to its group's count and its build's, and to the returns
  // just if it should have had the fix. A known one changes nothing.
  claim succeeds == not (old self).conflicts_with(crash)
  claim if succeeds {
    @counted_once(old self, crash) and result == ((old self).counted_in(crash.id) is none)
  } else {
    identical(self, old self)
  }

  Crash { id, fingerprint, signature, group, build } = crash
  if @receipts.get(id) is some(earlier) {
    if earlier.fingerprint != fingerprint { fail Rejection.conflict }
    return false
  }

  @receipts.insert(id, Receipt { fingerprint, group, build })
  was = @groups.get(group)
  mark = was?.mark.map(earlier => earlier.after_crash_of(build))
  @groups.put(group, Group { signature, tally: plus_one(was?.tally, now), mark })
  @builds.put((group, build), plus_one(@builds.get((group, build)), now))
  true
}

fn plus_one(tally: Tally?, now: Moment) -> Tally {
  earlier = tally else return Tally { crashes: 1, first_seen: now, last_seen: now }
  Tally { ..earlier, crashes: earlier.crashes + 1, last_seen: now }
}

fn Mark.after_crash_of(self, build: Build) -> Mark {
  if version.standing(build.version, @fixed_in) is not :current { return self }
  Mark { ..self, returns: @returns + 1 }
}

// Replaces a group's mark with one that has no returns, or with none.
pub fn Counts.set_mark(edit self, group: GroupId, fixed_in: FixVersion?) fails Rejection {
  claim succeeds == (old self).is_listed(group)
  claim if succeeds {
    @mark_of(group) == fixed_in.map(fix => Mark { fixed_in: fix, returns: 0 })
  }

  claim @groups.differs_only_at(old @groups, group)

  var row = @groups.get(group) else fail Rejection.missing
  row.mark = fixed_in.map(fix => Mark { fixed_in: fix })
  @groups.put(group, row)
}

// ## Rules for a change, which `State.rules` applies

pub inline fn Counts.keeps_every_crash_of(self, before: Counts) -> Bool {
  @receipts.all_old_rows(before.receipts, _ => false)
}

pub inline fn Counts.groups_add_up(self, before: Counts) -> Bool {
  @receipts.totals_match(
    before.receipts,
    key: receipt => receipt.group,
    amount: _ => 1,
    totals: @groups,
    totals_before: before.groups,
    total: group => group.tally.crashes,
  )
}

pub inline fn Counts.builds_add_up(self, before: Counts) -> Bool {
  @receipts.totals_match(
    before.receipts,
    key: receipt => (receipt.group, receipt.build),
    amount: _ => 1,
    totals: @builds,
    totals_before: before.builds,
    total: tally => tally.crashes,
  )
}
