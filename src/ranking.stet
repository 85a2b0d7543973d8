// Ranks the groups by their crashes of a version or a platform. It works from the counts that
// BUILDS shows, and saves nothing of its own.
import json { Json }
import ./counts { Counts, GroupState, Tally }
import ./signature { GroupId }
import ./summary { Build }

// A field that's left out matches everything.
pub data Filter {
  version: Text? = none,
  platform: Text? = none,
  state: GroupState? = none,
  cursor: Text? = none,
}

pub Filter is Json { null_is_none = false }

fn Filter.matches(self, build: Build) -> Bool {
  (@version is none or @version == build.version)
    and (@platform is none or @platform == build.platform)
}

// A place in a ranking. The greater one comes first.
pub data Rank is Ordered { crashes: Int, group: GroupId }

pub fn Rank.cursor(self) -> Text { "{@crashes}-{@group}" }

pub fn Rank.of_cursor(cursor: Str) -> Rank? {
  (crashes, group) = cursor.cut('-')
  Rank {
    crashes: try Size.of(try crashes.parse_digits(10)),
    group: try signature.parse_id_in_cursor(try group),
  }
}

// A group, and the tally of its matching crashes.
pub data Entry { group: GroupId, tally: Tally }

pub fn Entry.rank(self) -> Rank { Rank { crashes: @tally.crashes, group: @group } }

// Returns the first `limit` entries of the ranking, or of the part that follows `after`.
pub fn top(counts: Counts, filter: Filter, after: Rank?, limit: Size) -> List<Entry> {
  // **The sum.** Each entry's crashes are those of its group's matching builds.
  claim every entry in result {
    entry.tally.crashes == crashes_in(counts.builds.contents(), filter, entry.group)
  }

  var best = List<Entry>()
  for row in counts.groups.all() {
    if filter.state is some(state) and row.read(group => group.state()) != state { continue }
    entry = Entry { group: row.key(), tally: matching(counts, filter, row.key()) else continue }
    rank = entry.rank()
    if after is some(last) and rank >= last { continue }

    best.insert(best.partition_point(other => other.rank() > rank), entry)
    best.truncate(limit)
  }

  best
}

// Adds up a group's builds that match. Returns none if there are none.
fn matching(counts: Counts, filter: Filter, group: GroupId) -> Tally? {
  claim (result?.crashes else 0) == crashes_in(counts.builds.contents(), filter, group)

  var sum: Tally? = none
  builds = counts.builds.all().under(group)
  proof only_its_builds_count(counts.builds.contents(), builds.rows_left(), filter, group)
  spec var left = builds.rows_left()
  for row in builds {
    invariant every id: (GroupId, Build) { left.get(id) == _rest.rows_left().get(id) }
    invariant (sum?.crashes else 0) + crashes_in(left, filter, group)
      == crashes_in(counts.builds.contents(), filter, group)

    (key, tally) = (row.key(), row.value())
    prove key.0 == group
    prove left.get(key) == tally
    prove filter.matches(key.1) == is_asked_for(key, filter, group)
    prove crashes_in(left, filter, group)
        == crashes_in(left.without(key), filter, group)
          + if is_asked_for(key, filter, group) { tally.crashes } else { 0 } by {
      row_adds_its_crashes(filter, group, key)
    }

    spec left = left.without(key)
    if filter.matches(key.1) { sum = plus(sum, tally) }
  }

  sum
}

fn plus(sum: Tally?, more: Tally) -> Tally {
  earlier = sum else return more
  Tally {
    crashes: earlier.crashes + more.crashes,
    first_seen: min(earlier.first_seen, more.first_seen),
    last_seen: max(earlier.last_seen, more.last_seen),
  }
}

// ## What a count has to be

// Adds up the crashes in those of these rows that are the group's, and that the filter asks for.
spec fn crashes_in(
  builds: SpecMap<(GroupId, Build), Tally>,
  filter: Filter,
  group: GroupId,
) -> Int {
  builds.entry_list()
    .sum(row => if is_asked_for(row.key, filter, group) { row.value.crashes } else { 0 })
}

spec fn is_asked_for(key: (GroupId, Build), filter: Filter, group: GroupId) -> Bool {
  (id, build) = key
  id == group
    and (if filter.version is some(version) { version == build.version })
    and if filter.platform is some(platform) { platform == build.platform }
}

proof fn row_adds_its_crashes(filter: Filter, group: GroupId, key: (GroupId, Build)) {
  claim every builds: SpecMap<(GroupId, Build), Tally> {
    if builds.get(key) is some(tally) {
      crashes_in(builds, filter, group)
        == crashes_in(builds.without(key), filter, group)
          + if is_asked_for(key, filter, group) { tally.crashes } else { 0 }
    }
  }
}

proof fn only_its_builds_count(
  all: SpecMap<(GroupId, Build), Tally>,
  own: SpecMap<(GroupId, Build), Tally>,
  filter: Filter,
  group: GroupId,
) {
  require every key: (GroupId, Build) {
    own.get(key) == if key.0 == group { all.get(key) } else { none }
  }

  claim crashes_in(all, filter, group) == crashes_in(own, filter, group)
  decreases all.size()

  if all.keys().first() is some(key) {
    only_its_builds_count(all.without(key), own.without(key), filter, group)
  }
}
