// Scenes in which developers mark a bug as fixed.
import tasks
import server/scenarios { kill, power_loss, start, start_build, wait }
import ./client {
  ask, Caller, fetch, finished_samples, large_heap_start, large_threads, listed_groups, samples_of,
  send, with_server,
}
import ./signature { GroupId }

with scenarios

// A crash of the stack `a`, whose dump has one small section.
fn crash(number: Int, version: Str) -> Caller {
  Caller { number, version, stack: ["a"], threads_size: 900, heap_size: 0 }
}

const group = crash(0, "1").group()

fn mark(fixed_in: Str) { expect ask("FIXED {group} {fixed_in}") == "OK \{}" }

// Describes the only group's line.
fn status() -> Text {
  [line] = listed_groups() else panic("there should be one group")
  var text = "{line.tally.value.crashes} crashes, {line.state.name}"
  if line.fixed_in is some(fixed_in) { text.add(", {fixed_in}") }
  if line.returns is some(returns) { text.add(", {returns} returns") }
  text
}

test "a marked group is fixed until a crash that should have the fix is counted" {
  with_server(() => {
    _ = crash(1, "2.9").without_dump().report()
    expect ask("GROUPS").ends_with(`"state":"open"}]}`)
    mark("2.10")
    expect ask("GROUPS").ends_with(`"state":"fixed","fixed_in":"2.10","returns":0}]}`)

    earlier = [crash(2, "2.9"), crash(3, "2.9.99"), crash(4, "v2"), crash(5, "nightly")]
    expect earlier.map(caller => caller.verdict().want)
      == [:nothing, :nothing, :nothing, :everything]
    expect status() == "5 crashes, fixed, 2.10, 0 returns"

    beta = Caller { ..crash(6, "v2.10.0-beta"), platform: "windows" }.without_dump()
    huge = crash(7, "2.100000000000000000000")
    for _ in 0..2 { _ = beta.report() }
    expect huge.verdict().want == :everything
    expect status() == "7 crashes, returned, 2.10, 2 returns"

    kill()
    start([])
    expect status() == "7 crashes, returned, 2.10, 2 returns"

    mark("2.10")
    expect status() == "7 crashes, fixed, 2.10, 0 returns"
    for caller in [beta, huge] { expect not caller.verdict().is_new }
    expect status() == "7 crashes, fixed, 2.10, 0 returns"

    expect ask("REOPEN {group}") == "OK \{}"
    expect status() == "7 crashes, open"
    again = earlier[1].verdict()
    expect not again.is_new and again.want == :everything
  })
}

test "a commit's hash that starts with a digit is read as a version's number" {
  with_server(() => {
    _ = crash(1, "1.0").without_dump().report()
    mark("2.1")
    expect crash(2, "1c9e4f2").with_large_dump().verdict().want == :nothing
    expect crash(3, "c9e4f21").with_large_dump().verdict().want == :everything
    expect status() == "3 crashes, fixed, 2.1, 0 returns"

    expect crash(4, "7f3c2ab").with_large_dump().verdict().want == :everything
    expect status() == "4 crashes, returned, 2.1, 1 returns"
  })
}

test "a mark needs a group, and a version that's just a number" {
  with_server(() => {
    _ = crash(1, "1.0").report()
    for fix in ["nightly", "2.1-rc1", "2.", "2.0 beta", "", "1".repeat(65)] {
      expect ask("FIXED {group} {fix}") == "ERR bad"
    }

    expect ask("REOPEN") == "ERR bad" and ask("REOPEN {group} 2.0") == "ERR bad"
    expect ask("FIXED 0123 2.0") == "ERR missing" and ask("REOPEN 0123") == "ERR missing"

    expect ask("REOPEN {group}") == "OK \{}"
    expect status() == "1 crashes, open"
    mark("v2.0")
    expect status() == "1 crashes, fixed, v2.0, 0 returns"
  })
}

test "returns that are reported at once, each on two connections, are counted once each" {
  with_server(settings: ["--allowance", "1"], () => {
    _ = crash(9, "1.0").upload()
    mark("2.0")
    replies = simulate(only: [], () => {
      tasks.map_index(4, i => send("try-{i}", crash(i / 2, "2.0").report_line()))
    })

    expect replies.all(reply => reply.contains(`"want":"nothing"`))
    expect status() == "3 crashes, returned, 2.0, 2 returns"
  })
}

test "whatever fails, a return is counted once" {
  with_server(() => {
    _ = crash(1, "1.0").without_dump().report()
    mark("2.0")
    _ = simulate(() => crash(2, "2.0").report())

    _ = crash(2, "2.0").verdict()
    power_loss()
    start([])
    expect status() == "2 crashes, returned, 2.0, 1 returns"
  })
}

// ## Stale crashes

const large = crash(1, "1.0").with_large_dump()

test "an upload that was promised before the mark goes on, and a new stale crash gets none" {
  with_server(() => {
    _ = large.report()
    expect large.send_piece(large_threads).starts_with("OK")
    mark("2.0")

    expect large.verdict().next == large_heap_start
    expect large.upload() == :everything
    [line] = samples_of(group).finished else panic("there should be one sample")
    for name in ["threads", "heap"] {
      expect fetch(group, line.sample, name) == large.bytes_of(name)
    }

    declined = `OK {"group":"` + "{group}" + `","is_new":true,"want":"nothing","sections":[]}`
    expect crash(2, "1.0").report() == declined
    expect Caller { ..crash(3, "1.0"), platform: "mac" }.report() == declined
    expect Caller { ..crash(4, "1.0"), stack: ["b"] }.verdict().want == :everything
  })
}

test "a stale crash's upload doesn't start again once it has run out" {
  with_server(() => {
    _ = large.report()
    mark("2.0")
    wait(11m)
    expect large.verdict().want == :nothing and samples_of(group).promised == 0
  })
}

test "a stale crash that races the mark keeps the answer that it got first" {
  with_server(() => {
    _ = crash(9, "1.0").without_dump().report()
    stale = crash(1, "1.0")
    (_, first_want, _) = simulate(only: [], () => {
      tasks.all(() => mark("2.0"), () => stale.verdict().want, () => crash(2, "2.0").verdict())
    })

    expect stale.verdict().want == first_want
    expect samples_of(group).promised == if first_want == :nothing { 1 } else { 2 }
  })
}

// ## Making room

fn finished_versions(of: GroupId = group) -> List<Text> {
  samples_of(of).finished.map(line => "{line.version}")
}

test "stale samples give their places to later versions, however young they are" {
  with_server(settings: ["--allowance", "3"], () => {
    for number in 0..3 { expect crash(number, "1.{number}").upload() == :everything }
    expect crash(3, "2.0").verdict().want == :nothing

    mark("2.0")
    expect finished_versions() == ["1.0", "1.1", "1.2"]
    expect crash(3, "2.0").verdict().want == :everything
    expect finished_versions() == ["1.0", "1.2"]
    expect status() == "4 crashes, fixed, 2.0, 0 returns"

    expect [crash(4, "2.1"), crash(5, "2.2")].map(caller => caller.verdict().want)
      == [:everything, :nothing]
    expect finished_versions() == ["1.0"] and samples_of(group).promised == 2
    expect status() == "6 crashes, returned, 2.0, 2 returns"
  })
}

test "a group that's marked before it has a sample still takes them, and gives up stale ones" {
  with_server(settings: ["--allowance", "2"], () => {
    _ = crash(0, "1.0").without_dump().report()
    mark("2.0")
    if each(true, false) { expect ask("ALLOW {group} 2") == "OK \{}" }
    for number in 1..3 { expect crash(number, "2.{number}").upload() == :everything }

    mark("3.0")
    expect crash(3, "3.0").upload() == :everything
    expect finished_versions() == ["2.1", "3.0"]
  })
}

test "a mark doesn't settle a group's allowance" {
  with_server(() => {
    _ = crash(0, "1.0").without_dump().report()
    mark("2.0")
    kill()
    start(["--listen", "127.0.0.1:8090", "--allowance", "3"])
    expect samples_of(group).allowance == 3
  })
}

test "space comes from a fixed bug's stale samples, before another group's spare ones" {
  with_server(settings: ["--space-mib", "5"], () => {
    for number in 0..3 { expect crash(number, "1.0").upload() == :everything }
    b = Caller { ..crash(3, "1.0"), stack: ["b"] }
    for caller in [b, Caller { ..b, number: 4, version: "1.1" }] {
      expect caller.upload() == :everything
    }

    expect ask("FIXED {b.group()} 2.0") == "OK \{}"
    kept = finished_samples(group)
    if each(true, false) {
      kill()
      start([])
    }

    expect Caller { ..b, number: 5, stack: ["c"] }.verdict().want == :everything
    expect finished_versions(b.group()) == ["1.0"] and finished_versions().size == 3

    expect Caller { ..b, number: 6, stack: ["d"] }.verdict().want == :everything
    expect finished_samples(group) == [kept[0], kept[2]]
    expect finished_versions(b.group()) == ["1.0"]
  })
}

test "a mark, an allowance, a mismatch and an upload all carry over to the next build" {
  with_server(() => {
    (first, stale) = (large, Caller { ..large, number: 2, version: "1.1" })
    damaged = Caller { ..large, number: 3, version: "2.0" }
    halfway = Caller { ..damaged, number: 4 }
    for caller in [first, stale] { expect caller.upload() == :everything }
    mark("2.0")
    expect ask("ALLOW {group} 3") == "OK \{}"
    _ = damaged.report()
    expect damaged.send_changed_piece(large_threads) == "ERR mismatch"
    _ = halfway.report()
    expect halfway.send_piece(large_threads).starts_with("OK")

    lists: List<Text> = ["GROUPS", "TOP \{}", "BUILDS {group}", "SAMPLES {group}"]
    before = lists.map(line => ask(line))
    kill()
    start_build(1, [])
    expect lists.map(line => ask(line)) == before

    expect damaged.verdict().want == :nothing
    expect halfway.verdict().next == large_heap_start and halfway.upload() == :everything
    expect status() == "4 crashes, returned, 2.0, 2 returns"
    expect fetch(group, finished_samples(group)[0], "heap") == first.bytes_of("heap")

    later = Caller { ..large, number: 5, version: "2.1" }
    expect later.verdict().want == :everything and finished_versions() == ["1.0", "2.0"]
  })
}
