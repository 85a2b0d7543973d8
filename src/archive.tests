import sim
import ./fixtures
import ./rule_check { rules_allow }
import ./signature { Signature }
import ./state { State }

const mib = 1 << 20

// An archive with a clock, for which a sample's bytes needn't exist.
type Bench {
  policy: Policy,
  counts: Counts = Counts(),
  archive: Archive = Archive(),
  now: Moment = Moment.epoch(),
  crash_count: Int = 0,
}

fn Bench.new(space_mib: Size, allowance: Allowance = 8, max_dump_mib: Size = 100) -> Bench {
  Bench {
    policy: Policy {
      allowance,
      patience: 10m,
      space: space_mib * mib,
      max_dump: max_dump_mib * mib,
    },
  }
}

fn Bench.allows(self, before: Archive, after: Archive) -> Bool {
  rules_allow(
    State { counts: copy @counts, archive: copy before },
    State { counts: copy @counts, archive: copy after },
  )
}

// Runs a change as the store would, and fails the test if it breaks a rule.
fn Bench.change<T, E>(edit self, work: fn(edit Archive, edit Tx) -> T fails E) -> T {
  @now += 1ms  // Fake transactions at one moment would make the same ids.
  before = copy @archive
  var tx = saved_state.fake_tx("", @now)
  outcome = work(edit @archive, edit tx)
  expect @allows(before, @archive)
  outcome
}

fn Bench.count_crash(edit self, group: Str, version: summary.Label) -> Crash {
  @crash_count += 1
  crash = Crash {
    id: @crash_count.hex(32),
    fingerprint: [0; 32],
    signature: Signature { functions: [] },
    group: GroupId(group),
    build: summary.Build { version, platform: "linux" },
  }

  _ = @counts.add(crash, @now)
  crash
}

// Offers a new crash's dump, which has a small section and then a heap.
fn Bench.offer(
  edit self,
  group: Str,
  version: summary.Label,
  dump_mib: Size,
) -> (CrashId, Upload)? {
  counts_before = copy @counts
  crash = @count_crash(group, version)
  sha256 = @crash_count.hex(64)
  dump = [
    Section { name: "threads", size: 9, sha256 },
    Section { name: "heap", size: dump_mib * mib - 9, sha256 },
  ]
  policy = copy @policy
  fixed_in = @counts.fixed_in(crash.group)
  upload = @change(
    (archive, tx) => archive.offer(edit tx, policy, crash, dump, fixed_in, Search.long)
  ) else {
    // With no store to commit to, the rules read every counted crash again at each change. The
    // archive has nothing of a declined one, so the bench forgets it, to keep long histories cheap.
    @counts = counts_before
    return none
  }

  (crash.id, upload)
}

// Offers a dump and finishes its upload. Returns the names of the sections that were taken.
fn Bench.add(edit self, group: Str, version: summary.Label, dump_mib: Size) -> Text {
  (crash, upload) = @offer(group, version, dump_mib) else return ""
  @change((archive, _) => archive.finish(crash))
  upload.remaining.map(section => "{section.name}").join(" ")
}

// Does nothing if no dump of the group has been taken, since the bench then has no such group.
fn Bench.mark(edit self, group: Str, fixed_in: FixVersion?) {
  id = GroupId(group)
  if not @counts.groups.has(id) { return }
  @counts.set_mark(id, fixed_in)
  @change((archive, _) => archive.set_fixed_in(id, fixed_in))
}

// Describes each finished sample, as "group version" for a complete one.
fn Bench.contents(self) -> List<Text> {
  @archive.collections.all().to_list().flat_map(((group, collection)) => {
    collection.finished.map(sample => {
      "{group} {sample.build.version}{if sample.is_whole { "" } else { " partial" }}"
    })
  })
}

test "promised samples take space, until they're abandoned" {
  var bench = Bench(10)
  (crash, _) = bench.offer("a", "1", 10) else panic("it fits exactly")
  expect bench.add("b", "1", 2) == ""

  bench.change((archive, tx) => archive.abandon(edit tx, crash))
  expect bench.archive.used == 0
  expect bench.add("b", "1", 2) == "threads heap"
}

test "a dump that doesn't fit still gives its small sections" {
  var bench = if each(true, false) { Bench(5) } else { Bench(100, max_dump_mib: 5) }
  expect bench.add("a", "1", 6) == "threads"
  expect bench.add("a", "1", 5) == "threads heap"
}

test "space comes from the group with most to spare, and never from a first complete sample" {
  var bench = Bench(20)
  for (group, version, size) in [("a", "1", 2), ("a", "2", 2), ("b", "1", 8), ("b", "2", 8)] {
    expect bench.add(group, version, size) == "threads heap"
  }

  expect bench.add("c", "1", 2) == ""  // Nothing is a day old yet.
  bench.now += 24h
  expect bench.add("c", "1", 2) == "threads heap"
  expect bench.contents() == ["a 1", "a 2", "b 1", "c 1"]

  expect bench.add("d", "1", 8) == "threads heap"
  expect bench.add("e", "1", 2) == ""
  expect bench.contents() == ["a 1", "b 1", "c 1", "d 1"]
}

test "what a group has to spare leaves out its first complete sample, and not its newest" {
  var bench = Bench(19)
  for (group, version, size) in [("a", "1", 9), ("a", "2", 2), ("b", "1", 2), ("b", "2", 6)] {
    expect bench.add(group, version, size) == "threads heap"
  }

  bench.now += 24h
  expect bench.add("c", "1", 2) == "threads heap"
  expect bench.contents() == ["a 1", "a 2", "b 1", "c 1"]
}

test "nothing is removed for a dump that wouldn't fit anyway" {
  var bench = Bench(5, allowance: 2)
  expect bench.add("a", "1", 4) == "threads heap"
  expect bench.add("a", "1", 4) == "threads"
  bench.now += 24h
  expect bench.add(each("a", "b"), "2", 2) == ""
  expect bench.contents() == ["a 1", "a 1 partial"]
}

test "a group can give up both a place and more space for its own new build" {
  var bench = Bench(9, allowance: 3)
  for version in ["1", "2", "3"] { _ = bench.add("a", version, 3) }
  bench.now += 24h
  expect bench.add("a", "4", 6) == "threads heap"
  expect bench.contents() == ["a 1", "a 4"]
}

test "the rules refuse a lost complete sample, a promise with no upload, and miscounted space" {
  var bench = Bench(10)
  _ = bench.add("a", "1", 2)
  (crash, _) = bench.offer("b", "1", 2) else panic("there's room")

  var after = copy bench.archive
  match each(0..3) {
    0 => after.save(GroupId("a"), Collection(8, none))
    1 => after.uploads.remove(crash)
    else => after.used += 1
  }

  expect not bench.allows(bench.archive, after)
}

test "the rules refuse to lose a first complete sample, even if another stays" {
  var bench = Bench(10)
  for version in ["1", "2"] { _ = bench.add("a", version, 2) }

  kept = each(0, 1)
  sample = bench.all_samples()[kept]
  var after = copy bench.archive, collection = Collection(8, none)
  expect collection.promise(sample)
  collection.finish(sample.id)
  after.save(GroupId("a"), collection)
  expect bench.allows(bench.archive, after) == (kept == 0)
}

test "the rules refuse a sample in a group that isn't listed" {
  var bench = Bench(10)
  _ = bench.add("a", "1", 2)

  var after = copy bench.archive
  after.save(GroupId("unlisted"), after.collection_for(GroupId("a"), 8, none))
  expect not bench.allows(bench.archive, after)
}

test "the rules refuse an upload to any group but its crash's" {
  var bench = Bench(10)
  _ = bench.add("a", "1", 2)
  crash = bench.count_crash("b", "2")

  group = each("a", "b")
  var after = copy bench.archive, tx = saved_state.fake_tx("", bench.now + 1ms)
  dump = [Section { name: "heap", size: 9, sha256: 0.hex(64) }]
  _ = after.offer(
    edit tx,
    bench.policy,
    Crash { ..crash, group: GroupId(group) },
    dump,
    none,
    Search.long,
  )
  expect bench.allows(bench.archive, after) == (group == "b")
}

test "the rules refuse a mark that only the counts have, or only the collection" {
  var bench = Bench(10)
  _ = bench.add("a", "1", 2)

  before = State { counts: copy bench.counts, archive: copy bench.archive }
  (in_counts, in_archive) = (each(true, false), each(true, false))
  var after = copy before
  if in_counts { after.counts.set_mark(GroupId("a"), "2") }
  if in_archive { after.archive.set_fixed_in(GroupId("a"), "2") }
  expect rules_allow(before, after) == (in_counts == in_archive)
}

test "a group's place comes from a stale sample, until it's reopened" {
  var bench = Bench(100, allowance: 3)
  for version in ["1", "2", "3"] { _ = bench.add("a", version, 2) }
  bench.mark("a", "4")
  expect bench.add("a", "4", 2) == "threads heap"
  expect bench.add("a", "4", 2) == ""  // Only a build's first whole dump removes a sample.

  bench.mark("a", none)
  expect bench.add("a", "5", 2) == ""
  expect bench.contents() == ["a 1", "a 3", "a 4"]
}

test "space comes from every group's stale samples before any other, and then from the rest" {
  var bench = Bench(25)
  for (group, version, size) in [
    ("a", "1", 2),
    ("a", "2", 9),
    ("b", "1", 2),
    ("b", "2", 2),
    ("b", "5", 4),
    ("c", "1", 2),
    ("c", "2", 2),
    ("d", "1", 2),
  ] {
    expect bench.add(group, version, size) == "threads heap"
  }

  for group in ["b", "c"] { bench.mark(group, "3") }
  bench.now += 24h
  (size, kept) = each(
    (2, "a 1, a 2, b 1, b 5, c 1, c 2"),
    (4, "a 1, a 2, b 1, b 5, c 1"),
    (5, "a 1, b 1, b 5, c 1"),
    (17, "a 1, b 1, c 1"),
  )
  expect bench.add("d", "2", size) == "threads heap"
  expect bench.contents().join(", ") == "{kept}, d 1, d 2"
}

test "no stale sample is removed for a dump that wouldn't fit anyway" {
  var bench = Bench(4)
  for version in ["1", "2"] { _ = bench.add("a", version, 2) }
  bench.mark("a", "3")
  expect bench.add(each("a", "b"), "3", 3) == ""
  expect bench.contents() == ["a 1", "a 2"]
}

// Fills the space with groups that each have a first sample, a stale one, and another that may go.
// It skips the bench's check of each change, which is slow with so many.
fn marked_bench(group_count: Size) -> Bench {
  var bench = Bench(group_count * 3, max_dump_mib: group_count * 3)
  for group in 0..group_count {
    var collection = Collection(8, "2")
    for (version, is_whole) in [("0", true), ("1", true), ("2", false)] {
      sample = fixtures.sample("{group}-{version}", summary.Label(version), is_whole)
      expect collection.promise(sample)
      collection.finish(sample.id)
    }

    bench.archive.save(GroupId("{group}"), collection)
  }

  bench
}

test "both rounds of a search share its 1,000 groups, and a group counts once" {
  (group_count, dump_mib, fits) =
    each((1_000, 2_000, true), (1_001, 1_000, true), (1_001, 1_001, false))
  var bench = marked_bench(group_count), tx = saved_state.fake_tx("", Moment.epoch())
  crash = bench.count_crash("new", "1")
  dump = [Section { name: "heap", size: dump_mib * mib, sha256: 0.hex(64) }]
  expect (bench.archive.offer(edit tx, bench.policy, crash, dump, none, Search.long) is not none)
    == fits
}

test "a short search is put off if it needs more than eight groups" {
  var bench = marked_bench(20), tx = saved_state.fake_tx("", Moment.epoch())
  crash = bench.count_crash("new", "1")
  heap = Section { name: "heap", size: 9 * mib, sha256: 0.hex(64) }
  expect bench.archive.offer(
    edit tx,
    bench.policy,
    crash,
    [heap],
    none,
    Search.short,
  ) fails NeedsLongSearch { needed: 9_437_184 }

  smaller = Section { ..heap, size: 8 * mib }
  expect bench.archive.offer(edit tx, bench.policy, crash, [smaller], none, Search.short)?.is_whole
    == true
}

// ## The cost of declining
// Work is measured by the memory that it asks for, which is the same on any machine.

// Fills the space with groups that each have a whole dump of version 1, and a second sample.
fn full_bench(group_count: Size, second_version: summary.Label) -> Bench {
  var bench = Bench(group_count * 4, max_dump_mib: group_count * 4)
  for group in 0..group_count {
    for version in ["1", second_version] { _ = bench.add("{group}", version, 2) }
  }

  bench.policy.space = bench.archive.used
  bench
}

fn Bench.cost_of_declining(edit self, group: Str, dump_mib: Size) -> Int {
  crash = @count_crash(group, "bad")
  dump = [Section { name: "heap", size: dump_mib * mib, sha256: @crash_count.hex(64) }]
  @now += 1ms
  var tx = saved_state.fake_tx("", @now), is_declined = false
  cost = sim.bytes_allocated(() => {
    is_declined = @archive.offer(edit tx, @policy, crash, dump, none, Search.long) is none
  })

  expect is_declined
  cost
}

test "a bad release doesn't have a full archive searched for each of its crashes" {
  var bench = full_bench(40, second_version: "2")
  first = bench.cost_of_declining("new", 10)
  expect bench.cost_of_declining("new", 10) < first / 10
}

test "declining many dumps costs about the same, however many groups fill the archive" {
  // The second samples are partial and too small, or complete and too young.
  second_version = each("1", "2")
  (size_step, is_one_bug) = (each(-1, 0, 1), each(true, false))
  costs = [4, 40].map(group_count => {
    var bench = full_bench(group_count, second_version), cost = 0
    for number in 0..100 {
      dump_mib = group_count + 1 + (number * size_step).floor_mod(2 * group_count)
      cost += bench.cost_of_declining(if is_one_bug { "new" } else { "new {number}" }, dump_mib)
    }

    cost
  })

  expect costs[1] < 2 * costs[0]
}

test "after a failed search, a dump that needs no more than it found still gets room" {
  var bench = full_bench(4, second_version: "1")
  _ = bench.cost_of_declining("new", 5)
  expect bench.add("other", "1", 4) == "threads heap"
}

test "a failed search doesn't stop a dump that fits once a sample is deleted" {
  var bench = full_bench(4, second_version: "2")
  _ = bench.cost_of_declining("new", 2)
  sample = bench.all_samples()[0].id
  bench.change((archive, tx) => archive.delete(edit tx, GroupId("0"), sample))
  expect bench.add("new", "1", 2) == "threads heap"
}

test "a failed search is forgotten once a mark makes a sample stale" {
  var bench = full_bench(4, second_version: "2")
  _ = bench.cost_of_declining("new", 2)
  bench.mark("0", "3")
  expect bench.add("new", "1", 2) == "threads heap"
}

test "a failed search is forgotten after ten seconds, or if the clock is set back" {
  var bench = Bench(3)
  _ = bench.add("a", "1", 2)
  (crash, _) = bench.offer("a", "1", 2) else panic("its small section fits")
  _ = bench.cost_of_declining("new", 1)

  bench.change((archive, _) => archive.finish(crash))
  bench.now += each(10s, -1h)
  expect bench.add("new", "1", 1) == "threads heap"
}

test "after a search that couldn't be saved, there's none for over half as much for ten seconds" {
  (dump_mib, delay, fits) = each((2, 0s, true), (3, 9s, false), (4, 10s, true))
  var bench = full_bench(4, second_version: "1")
  for needed_mib in [4, 100] {
    bench.change((archive, tx) => archive.note_unsaved_search(needed_mib * mib, tx.now))
  }

  bench.now += delay
  expect (bench.add("new", "1", dump_mib) == "threads heap") == fits
}

// ## Random histories
// These check the spec's rules from the outside, with none of the code's own sums or tests.

fn Bench.all_samples(self) -> List<Sample> {
  @archive.collections.all().values().flat_map(each => each.finished + each.promised)
}

// Each group's earliest sample with both sections, of those that are finished.
fn Bench.first_dumps(self) -> Set<SampleId> {
  Set.of(@archive.collections.all().values().filter_map(collection => {
    collection.finished.first_where(sample => sample.sections.size == 2)?.id
  }))
}

fn Bench.take_random_step(edit self) {
  if Sim.below(8) == 0 {
    @mark(sim.one_of(["a", "b", "c"]), FixVersion.of(sim.one_of(["1", "2", "3", "reopen"])))
  }

  uploading = @archive.uploads.all().keys()
  if uploading.is_empty() or Sim.below(2) == 0 {
    if Sim.below(6) == 0 { @now += 25h }
    _ = @offer(sim.one_of(["a", "b", "c"]), "{Sim.below(4)}", 2 + Sim.below(4))
    return
  }

  crash = uploading[Sim.below(uploading.size)]
  if Sim.below(3) == 0 {
    @change((archive, tx) => archive.abandon(edit tx, crash))
  } else {
    @change((archive, _) => archive.finish(crash))
  }
}

test "in any history, the allowance and the space hold, and samples go only for a whole dump" {
  simulate(() => {
    (space_mib, allowance) = (5 + Sim.below(30), Allowance(1 + Sim.below(4)))
    var bench = Bench(space_mib, allowance)
    for _ in 0..80 {
      before = copy bench
      bench.take_random_step()

      for collection in bench.archive.collections.all().values() {
        expect collection.finished.size + collection.promised.size <= allowance
      }

      expect bench.all_samples().sum(sample => sample.sections.sum(each => Int(each.size)))
        <= space_mib * mib
      expect bench.first_dumps().has_all(before.first_dumps())

      if not Set.of(bench.contents()).has_all(Set.of(before.contents())) {
        expect bench.archive.uploads.get(bench.crash_count.hex(32))?.remaining.size == 2
      }

      // A new promise isn't stale. Versions here are single digits, which compare as text.
      for crash, upload in bench.archive.uploads.all().to_map() {
        if before.archive.uploads.has(crash) { continue }
        fixed_in = bench.counts.fixed_in(upload.group) else continue
        expect bench.all_samples()
          .any(each => each.crash == crash and each.build.version >= fixed_in)
      }

      // No build has its heap twice.
      for collection in bench.archive.collections.all().values() {
        heaps = (collection.finished + collection.promised).filter(each => each.sections.size == 2)
        expect Set.of(heaps.map(each => each.build)).size == heaps.size
      }
    }

    for crash in bench.archive.uploads.all().keys() {
      bench.change((archive, tx) => archive.abandon(edit tx, crash))
    }

    expect bench.archive.collections.all().values().all(each => each.promised.is_empty())
  })
}

// What a crash would be asked for, were it to report this sample's sections now.
fn Bench.asks_again(self, group: GroupId, sample: Sample) -> List<Section>? {
  crash = Crash {
    id: sample.crash,
    fingerprint: [0; 32],
    signature: Signature { functions: [] },
    group,
    build: sample.build,
  }

  var archive = copy @archive, tx = saved_state.fake_tx("", @now + 1ms)
  archive.offer(
    edit tx,
    @policy,
    crash,
    sample.sections,
    @counts.fixed_in(group),
    Search.long,
  )?.remaining
}

test "in any history, a mismatch ends a crash's uploads for good, and no other ending does" {
  simulate(() => {
    var bench = Bench(5 + Sim.below(30), Allowance(1 + Sim.below(4)))
    var ended = List<(GroupId, Sample, Bool)>()
    for _ in 0..30 {
      bench.take_random_step()
      if Sim.below(3) == 0 and bench.archive.uploads.all().to_list().first() is some((id, upload)) {
        sample = bench.all_samples().first_where(each => each.crash == id) else panic("no promise")
        is_mismatch = Sim.below(2) == 0 and not upload.is_overdue(bench.now)
        policy = copy bench.policy
        ended.push((upload.group, sample, is_mismatch))
        bench.change((archive, tx) => {
          if is_mismatch {
            archive.record(edit tx, policy, id, upload.sample, :mismatched)
          } else {
            archive.abandon(edit tx, id)
          }
        })
      }

      for (group, sample, is_mismatch) in ended {
        as_new_crash = bench.asks_again(group, Sample { ..sample, crash: 0.hex(32) })
        expect bench.asks_again(group, sample) == if is_mismatch { none } else { as_new_crash }
      }
    }
  })
}
