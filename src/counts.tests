import ./rule_check { rules_allow }
import ./state { State }

const start = Moment.epoch()

fn crash(number: Int, version: summary.Label = "1.0", function: Str = "draw") -> Crash {
  Crash(Summary { crash: number.hex(32), version, platform: "linux", stack: [function] })
}

test "a crash is counted once, in its group and under its build" {
  var counts = Counts()
  expect counts.add(crash(1), start)
  expect counts.add(crash(2, version: "2.0"), start + 1m)
  expect counts.add(crash(3, function: "save"), start + 2m)
  expect not counts.add(crash(1), start + 3m)
  expect counts.add(crash(1, function: "save"), start + 4m) fails :conflict

  Crash { group, build, .. } = crash(1)
  expect counts.groups.get(group)?.tally
    == Tally { crashes: 2, first_seen: start, last_seen: start + 1m }
  expect counts.builds.get((group, build))
    == Tally { crashes: 1, first_seen: start, last_seen: start }
  expect counts.groups.size() == 2 and counts.builds.size() == 3
}

// Returns whether the rules allow this edit, once crash 1 has been counted.
fn is_allowed(make_edit: fn(edit Counts) fails Rejection) -> Bool {
  var before = Counts()
  _ = before.add(crash(1), start)
  var after = copy before
  make_edit(edit after)
  rules_allow(State { counts: before }, State { counts: after })
}

test "the rules refuse a count that doesn't match the crashes" {
  Crash { id, group, build, .. } = crash(1)
  expect is_allowed(counts => { _ = counts.add(crash(2), start) })
  expect not is_allowed(counts => {
    _ = counts.groups.update(group, row => row.tally.crashes += 1)
  })

  expect not is_allowed(counts => counts.builds.remove((group, build)))
  expect not is_allowed(counts => {
    _ = counts.receipts.update(id, row => row.fingerprint = [0; 32])
  })
}
