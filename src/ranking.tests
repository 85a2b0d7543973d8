import sim
import server/scenarios { wait }
import ./browsing { BuildLine, Listing }
import ./client { ask, body_of, Caller, with_server }
import ./counts { Crash }
import ./summary { Label, Summary }
import ./version { FixVersion }

// Describes a page, as "function crashes/total" for each line.
fn listed(filter: Str) -> Text {
  client.top(filter).items
    .map(item => {
      "{item.line.value.functions[0]} {item.line.value.tally.value.crashes}/{item.total}"
    })
    .join(", ")
}

test "groups are ranked by their crashes that match the filter" with scenarios {
  with_server(() => {
    var number = 0
    for (function, version, platform, crash_count) in [
      ("a", "1.0", "linux", 5),
      ("a", "2.0", "linux", 1),
      ("b", "2.0", "linux", 2),
      ("b", "2.0", "windows", 2),
      ("c", "2.0", "windows", 3),
    ] {
      for _ in 0..crash_count {
        number += 1
        _ = Caller { number, version, platform, stack: [function] }.report()
        wait(1s)
      }
    }

    a = Caller { number: 0, stack: ["a"] }.group()
    expect ask("FIXED {a} 2.1") == "OK \{}"
    expect listed(`{}`) == "a 6/6, b 4/4, c 3/3"
    expect listed(`{"version":"2.0"}`) == "b 4/4, c 3/3, a 1/6"
    expect listed(`{"version": "2.0", "platform": "windows"}`) == "c 3/3, b 2/4"
    expect listed(`{"platform":"linux"}`) == "a 6/6, b 2/4"
    expect listed(`{"platform":"linux","state":"open"}`) == "b 2/4"
    expect listed(`{"state":"fixed"}`) == "a 6/6"
    for filter in [`{"state":"returned"}`, `{"version":"2.0.0"}`, `{"version":""}`] {
      expect ask("TOP {filter}") == `OK {"items":[]}`
    }

    builds = body_of<Listing<BuildLine>>(ask("BUILDS {a}")).items
    expect client.top(`{"version":"2.0"}`).items[2].line.value.tally.value == builds[1].tally.value
  })
}

test "a line is as in GROUPS, with the total" with scenarios {
  with_server(() => {
    caller = Caller { number: 1 }
    _ = caller.upload()
    expect ask("FIXED {caller.group()} 1") == "OK \{}"
    _ = Caller { number: 2, version: "2.0" }.report()
    expect ask(`TOP {"state":"returned"}`) == ask("GROUPS").trim_suffix("}]}") + `,"total":2}]}`
  })
}

test "a long ranking comes in pages, and a tie goes to the greater id" with scenarios {
  with_server(() => {
    group_count = each(100, 250)
    callers = List.filled_by(group_count, number => {
      Caller { number, version: "2.0 beta", stack: ["f{number}"] }.without_dump()
    })

    for caller in callers { _ = caller.report() }

    var pages = List.filled(1, client.top(`{"version":"2.0 beta"}`))
    while pages.last()?.next is some(cursor) {
      pages.push(
        client.top(json.object().put("version", "2.0 beta").put("cursor", cursor).finish())
      )
    }

    expect pages.map(page => "{page.items.size}").join(" ")
      == if group_count == 100 { "100" } else { "100 100 50" }
    lines = pages.flat_map(page => page.items.map(item => item.line.value))
    expect lines.map(line => line.group)
      == callers.map(caller => caller.group()).sorted().reversed()
    expect lines.all(line => line.state == :open and line.tally.value.crashes == 1)
  })
}

// ## A plain model
// It keeps every crash and mark in order, and works each answer out from that history.

type Event = crashed(crash: Crash, at: Moment) | marked(group: GroupId, fixed_in: Int?)

// The versions that are drawn, and the numbers that they start with.
const numbers: List<(Text, Int?)> = [("1", 1), ("2", 2), ("v2-rc", 2), ("10", 10), ("next", none)]

fn model_returns(history: [Event], group: GroupId) -> Int? {
  var fixed_in: Int? = none, returns = 0
  for event in history {
    match event {
      :marked(id, fix) => if id == group {
        fixed_in = fix
        returns = 0
      }
      :crashed(crash, _) => if crash.group == group and fixed_in is some(fix) {
        number = numbers.first_where(pair => pair.0 == crash.build.version)?.1
        if number is some(n) and n >= fix { returns += 1 }
      }
    }
  }

  fixed_in.map(_ => returns)
}

fn model_top(history: [Event], filter: Filter) -> List<Entry> {
  var times = Map<GroupId, List<Moment>>()
  for event in history {
    :crashed(crash, at) = event else continue
    state: GroupState = match model_returns(history, crash.group) {
      none => :open
      some(0) => :fixed
      some(_) => :returned
    }

    if filter.state is some(wanted) and wanted != state { continue }
    if filter.version is some(wanted) and wanted != crash.build.version { continue }
    if filter.platform is some(wanted) and wanted != crash.build.platform { continue }
    times.get_or_insert(crash.group, []).push(at)
  }

  entries = times.map((group, seen) => {
    tally = Tally { crashes: seen.size, first_seen: seen[0], last_seen: seen[seen.size - 1] }
    Entry { group, tally }
  })

  entries.sorted_by(entry => (entry.tally.crashes, entry.group)).reversed()
}

fn drawn_version() -> Text { numbers[Sim.below(numbers.size)].0 }

fn drawn_platform() -> Text { sim.one_of(["linux", "mac"]) }

test "after any crashes, repeats and marks, the returns and the pages are the model's" {
  simulate(() => {
    var counts = Counts(), history = List<Event>(), crashes = List<Crash>()
    for step in 0..Sim.below(60) {
      now = Moment.epoch() + 1s * step
      if crashes.is_empty() or Sim.below(3) > 0 {
        crash = Crash(Summary {
          crash: step.hex(32),
          version: Label(drawn_version()),
          platform: Label(drawn_platform()),
          stack: ["f{Sim.below(6)}"],
        })

        _ = counts.add(crash, now)
        crashes.push(crash)
        history.push(:crashed(crash, now))
        continue
      }

      earlier = crashes[Sim.below(crashes.size)]
      if Sim.below(2) == 0 {
        _ = counts.add(earlier, now)
      } else {
        fixed_in = if Sim.below(4) == 0 { none } else { some(Int(Sim.below(12))) }
        counts.set_mark(earlier.group, fixed_in.map(fix => FixVersion("{fix}")))
        history.push(:marked(earlier.group, fixed_in))
      }
    }

    for id, group in counts.groups.all().to_map() {
      expect group.mark?.returns == model_returns(history, id)
    }

    filter = Filter {
      version: if Sim.below(2) == 0 { none } else { drawn_version() },
      platform: if Sim.below(2) == 0 { none } else { drawn_platform() },
      state: GroupState.all.get(Sim.below(5)),
    }

    var after: Rank? = none
    for page in model_top(history, filter).chunks(2) {
      expect top(counts, filter, after, 2) == page
      after = Rank.of_cursor(page[page.size - 1].rank().cursor())
    }

    expect top(counts, filter, after, 2).is_empty()
  })
}
