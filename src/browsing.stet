// What a developer can ask for. Each call takes a Developer, which only `sign_in` can make.
import format
import json { Json }
import net
import server/auth_throttle
import server/config
import server/rules
import server/saved_state { Tx }
import server/store
import ./archive { Archive, Policy }
import ./collection { Allowance, Sample, SampleId }
import ./counts { Group, GroupState, Tally }
import ./dump_files { Download, DumpFiles }
import ./protocol { Fetch }
import ./ranking { Filter, Rank }
import ./rejection { Rejection }
import ./signature { GroupId }
import ./state { database, State }
import ./summary { Label, Section }
import ./version { FixVersion }

const page_size = 100

pub type Developer { pub readonly name: Text }

pub fn sign_in(socket: net.Conn, token: Str, tokens: config.Tokens) -> Developer fails Rejection {
  // **Signing in.** It succeeds just if the library finds this token among the developers'.
  claim before auth_throttle.verify_token_text(_, tried, known) {
    tried == token and identical(known, tokens)
  }

  claim succeeds == auth_throttle.verify_token_text returned :valid(_)

  match auth_throttle.verify_token_text(socket, token, tokens) {
    :valid(name) => Developer { name }
    :invalid => fail Rejection.denied
    :try_later => fail Rejection.busy
  }
}

// `next` is the cursor for the following page, if there is one.
pub data Listing<T: Owned> { items: List<T>, next: Text? }
pub Listing<T: Json> is Json

pub data GroupLine is Json {
  group: GroupId,
  functions: List<Text>,
  tally: format.Flat<Tally>,
  representative: SampleId?,
  state: GroupState,
  fixed_in: FixVersion?,
  returns: Size?,
}

// The line's tally has just the matching crashes, and `total` has all of the group's.
pub data TopLine is Json { line: format.Flat<GroupLine>, total: Int }

pub data BuildLine is Json { version: Label, platform: Label, tally: format.Flat<Tally> }

// The store answers a cursor that it didn't give for this list with the first page. A good one
// never leads there, since the row that it names is never removed, and can only move toward the
// front.
fn listing_after<T: Owned + Equal>(
  cursor: Str,
  page_after: fn(Str, Int) -> store.Page<T>,
) -> Listing<T> fails Rejection {
  page = page_after(cursor, page_size)
  if not cursor.is_empty() and page.items.first() == page_after("", 1).items.first() {
    fail Rejection.bad
  }

  Listing { items: page.items, next: page.next }
}

// Lists the groups, with the most crashes first.
pub fn list_groups(_developer: Developer, cursor: Str) -> Listing<GroupLine> {
  store.read_state(database.state(), state => {
    listing_after(cursor, (after, limit) => {
      state.counts.groups
        .all_by(it => it.crashes)
        .reversed()
        .page(after, limit, (id, group) => group_line(state, id, group, group.tally))
    })
  })
}

fn group_line(state: State, id: GroupId, group: Group, tally: Tally) -> GroupLine {
  GroupLine {
    group: id,
    functions: group.signature.functions,
    tally: format.Flat(tally),
    representative: state.archive.collections.get(id)?.representative(),
    state: group.state(),
    fixed_in: group.mark?.fixed_in,
    returns: group.mark?.returns,
  }
}

// Lists the groups that match, with the most matching crashes first.
pub fn list_top(_developer: Developer, filter: Filter, after: Rank?) -> Listing<TopLine> {
  store.read_state(database.state(), state => {
    entries = ranking.top(state.counts, filter, after, page_size + 1)
    items = entries.first_items(page_size).map(entry => {
      group = state.counts.groups.get(entry.group) else panic("a ranked group is listed")
      line = group_line(state, entry.group, group, entry.tally)
      TopLine { line: format.Flat(line), total: group.tally.crashes }
    })

    next = if entries.size > page_size {
      some(entries[page_size - 1].rank().cursor())
    } else {
      none
    }

    Listing { items, next }
  })
}

pub fn list_builds(_developer: Developer, group: GroupId, cursor: Str) -> Listing<BuildLine> {
  store.read_state(database.state(), state => {
    state.counts.check_has_group(group)
    listing_after(cursor, (after, limit) => {
      state.counts.builds.all().under(group).page(after, limit, ((_, build), tally) => {
        BuildLine { version: build.version, platform: build.platform, tally: format.Flat(tally) }
      })
    })
  })
}

// It leaves out the crash's id, which is all that a caller needs to act as that crash.
pub data SampleLine is Json {
  sample: SampleId,
  version: Label,
  platform: Label,
  is_complete: Bool,
  asked_at: Moment,
  sections: List<Section>,
}

pub data SampleListing is Json { allowance: Allowance, promised: Int, finished: List<SampleLine> }

pub fn list_samples(_developer: Developer, policy: Policy, group: GroupId) -> SampleListing {
  collection = store.read_state(database.state(), state => {
    state.counts.check_has_group(group)
    state.archive.collection_for(group, policy.allowance, state.counts.fixed_in(group))
  })

  SampleListing {
    allowance: collection.allowance,
    promised: collection.promised.size,
    finished: collection.finished.map(describe),
  }
}

fn describe(sample: Sample) -> SampleLine {
  SampleLine {
    sample: sample.id,
    version: sample.build.version,
    platform: sample.build.platform,
    is_complete: sample.is_whole,
    asked_at: sample.asked_at,
    sections: sample.sections,
  }
}

pub fn start_download(_developer: Developer, files: DumpFiles, fetch: Fetch) -> Download {
  sample = store.read_state(database.state(), state => {
    state.archive.finished_sample(fetch.group, fetch.sample)
  })

  (start, section) = sample.locate(fetch.section) else fail Rejection.missing
  if fetch.offset > section.size { fail Rejection.bad }
  files.download(sample.id, start, section, fetch.offset)
}

// This is the only way for a group to lose its first complete sample, as when its bug is fixed.
pub fn delete_sample(developer: Developer, group: GroupId, sample: SampleId) {
  database.change(rules.no_caller(), (state, tx) => {
    state.archive.delete(edit tx, group, sample)
    note_removal(edit tx, developer, sample)
  })
}

// A developer's removal is logged, and may use the store's reserve when there's no other room.
fn note_removal(edit tx: Tx, developer: Developer, sample: SampleId) {
  tx.allow_when_full()
  tx.log_after_commit("{developer.name} deleted sample {sample}")
}

// Returns the samples that had to go, in the order that they went.
pub fn set_allowance(developer: Developer, group: GroupId, allowance: Allowance) -> List<SampleId> {
  claim if succeeds {
    any Archive.set_allowance(_, _, changed, number, _) returned removed {
      changed == group and number == allowance and result == removed.map(sample => sample.id)
    }
  }

  database.change(rules.no_caller(), (state, tx) => {
    state.counts.check_has_group(group)
    removed = state.archive.set_allowance(edit tx, group, allowance, state.counts.fixed_in(group))
    for sample in removed { note_removal(edit tx, developer, sample.id) }
    removed.map(sample => sample.id)
  })
}

// Marks a group as fixed from a version on, or with none, reopens it.
pub fn set_mark(_developer: Developer, group: GroupId, fixed_in: FixVersion?) {
  database.change(rules.no_caller(), (state, _) => {
    state.counts.set_mark(group, fixed_in)
    state.archive.set_fixed_in(group, fixed_in)
  })
}
