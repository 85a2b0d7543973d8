// Ranks the groups by their crashes of a version or a platform. It works from the counts that
// BUILDS shows, and saves nothing of its own.
import json { Json }
import ./counts { Counts, GroupState, Tally }
import ./signature { GroupId }
import ./summary { Build }

// A field that's left out matches everything.
pub data Filter {
  version: Text? = none,
  platform: Text? = none,
  state: GroupState? = none,
  cursor: Text? = none,
}

pub Filter is Json { null_is_none = false }

fn Filter.matches(self, build: Build) -> Bool {
  (@version is none or @version == build.version)
    and (@platform is none or @platform == build.platform)
}

// A place in a ranking. The greater one comes first.
pub data Rank is Ordered { crashes: Int, group: GroupId }

pub fn Rank.cursor(self) -> Text { "{@crashes}-{@group}" }

pub fn Rank.of_cursor(cursor: Str) -> Rank? {
  (crashes, group) = cursor.cut('-')
  Rank { crashes: try Size.of(try crashes.parse_digits(10)), group: GroupId(try group) }
}

// A group, and the tally of its matching crashes.
pub data Entry { group: GroupId, tally: Tally }

pub fn Entry.rank(self) -> Rank { Rank { crashes: @tally.crashes, group: @group } }

// Returns the first `limit` entries of the ranking, or of the part that follows `after`.
pub fn top(counts: Counts, filter: Filter, after: Rank?, limit: Size) -> List<Entry> {
  var best = List<Entry>()
  for row in counts.groups.all() {
    if filter.state is some(state) and row.read(group => group.state()) != state { continue }
    entry = Entry { group: row.key(), tally: matching(counts, filter, row.key()) else continue }
    rank = entry.rank()
    if after is some(last) and rank >= last { continue }

    best.insert(best.partition_point(other => other.rank() > rank), entry)
    best.truncate(limit)
  }

  best
}

// Adds up a group's builds that match. Returns none if there are none.
fn matching(counts: Counts, filter: Filter, group: GroupId) -> Tally? {
  var sum: Tally? = none
  for row in counts.builds.all().under(group) {
    if filter.matches(row.key().1) { sum = plus(sum, row.value()) }
  }

  sum
}

fn plus(sum: Tally?, more: Tally) -> Tally {
  earlier = sum else return more
  Tally {
    crashes: earlier.crashes + more.crashes,
    first_seen: min(earlier.first_seen, more.first_seen),
    last_seen: max(earlier.last_seen, more.last_seen),
  }
}
