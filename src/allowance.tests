// Scenes in which developers lower a group's allowance.
import json
import tasks
import server/scenarios {
  checkpoint, kill, power_loss, read_file_bytes, set_disk_fault, start, wait,
}
import ./client {
  ask, Caller, fetch, finished_samples, listed_groups, samples_of, send, with_server,
}
import ./collection { SampleId }

with scenarios

fn crash(number: Int, version: Str = "1.0") -> Caller {
  Caller { number, version, stack: ["a"] }.with_large_dump()
}

const group = crash(0).group()

// Uploads a crash of each version, numbered from 0, and returns their samples.
fn upload_all(versions: [Str]) -> List<SampleId> {
  for number, version in versions { expect crash(number, version).upload() != :nothing }
  finished_samples(group)
}

fn allow(number: Int) -> Text { ask("ALLOW {group} {number}") }

fn removing(samples: List<SampleId>) -> Text { "OK \{\"removed\":{json.encode(samples)}}" }

fn has_file(sample: SampleId) -> Bool { read_file_bytes("data/dumps/{sample}") is not none }

fn crash_count() -> Int { listed_groups()[0].tally.value.crashes }

test "a lower allowance removes just enough samples, which are named, logged and gone for good" {
  with_server(() => {
    [a, b, c] = upload_all(["1.0", "1.0", "1.0"]) else panic("there should be three samples")
    since = checkpoint()
    expect allow(3) == "OK \{}"
    expect allow(1) == `OK {"removed":["` + "{b}" + `","` + "{c}" + `"]}`
    expect [a, b, c].map(sample => since.was_logged("\"ann\" deleted sample {sample}"))
      == [false, true, true]

    for _ in 0..2 {
      expect samples_of(group).allowance == 1
        and finished_samples(group) == [a]
        and crash_count() == 3
      for name in ["threads", "heap"] { expect fetch(group, a, name) == crash(0).bytes_of(name) }
      expect ask("FETCH {group} {b} threads 0") == "ERR missing"
      wait(5s)
      expect [a, b, c].map(has_file) == [true, false, false]

      kill()
      start([])
    }
  })
}

test "a crash whose sample went for a lower allowance is considered afresh" {
  with_server(() => {
    samples = upload_all(["1.0", "1.0", "1.0"])
    expect allow(1) == removing(samples[1..])
    expect allow(1) == "OK \{}"
    declined = crash(1).verdict()
    expect not declined.is_new and declined.want == :nothing

    expect allow(3) == "OK \{}"
    expect crash(1).verdict().sections == ["threads"] and crash_count() == 3
  })
}

test "a stale sample goes before a partial one, and the mark stays" {
  with_server(() => {
    [a, b, c] = upload_all(["2.0", "2.0", "1.0"]) else panic("there should be three samples")
    expect ask("FIXED {group} 2.0") == "OK \{}"
    expect allow(1) == removing([c, b])

    line = listed_groups()[0]
    expect line.state == :fixed and line.returns == 0 and crash_count() == 3
    expect line.representative == a
  })
}

test "a complete sample needn't be a day old to go for ALLOW, but still has to be for a report" {
  with_server(() => {
    [a, b, c, d] = upload_all(["1.0", "1.1", "1.1", "1.2"]) else panic("there should be four")
    expect allow(3) == removing([c])
    expect allow(2) == removing([b])
    expect listed_groups()[0].representative == d

    expect crash(4, "1.3").verdict().want == :nothing and finished_samples(group) == [a, d]
  })
}

test "a removed sample's space is free at once, and other groups stay as they are" {
  with_server(settings: ["--space-mib", "7"], () => {
    samples = upload_all(["1.0", "1.0", "1.0"])
    first = Caller { ..crash(3), stack: ["b"] }
    second = Caller { ..first, number: 4 }
    expect first.upload() == :everything and second.verdict().want == :nothing
    before = samples_of(first.group())

    expect allow(2) == removing([samples[1]])
    expect second.verdict().sections == ["threads"]
    after = samples_of(first.group())
    expect after.finished == before.finished and after.finished.size == 1 and after.allowance == 8
  })
}

test "an ALLOW that's refused changes nothing" {
  with_server(() => {
    samples = upload_all(["1.0", "1.0", "1.0"])
    since = checkpoint()
    expect send("stranger", "ALLOW {group} 1") == "ERR denied"
    expect allow(33) == "ERR bad" and allow(-1) == "ERR bad"
    expect ask("ALLOW 0123 1") == "ERR missing"
    expect allow(0) == "ERR taken"  // Only DELETE takes the first complete sample.

    wait(5s)
    expect finished_samples(group) == samples
      and samples.size == 3
      and samples_of(group).allowance == 8
    expect samples.all(has_file) and not since.was_logged("deleted")
  })
}

test "an upload that's under way keeps its place" {
  with_server(() => {
    [a, b] = upload_all(["1.0", "1.0"]) else panic("there should be two samples")
    uploading = crash(2, "2.0")
    expect uploading.verdict().want == :everything
    expect allow(1) == "ERR taken" and finished_samples(group) == [a, b]
    expect allow(2) == removing([b])
    expect uploading.upload() == :everything and finished_samples(group).size == 2
  })
}

test "a restart with less space and a lower allowance removes nothing until room is needed" {
  with_server(() => {
    samples = upload_all(["1.0", "1.0", "1.0"])
    kill()
    start(["--listen", "127.0.0.1:8090", "--space-mib", "4", "--allowance", "2"])
    expect samples_of(group).allowance == 8

    too_large = Caller { number: 3, stack: ["b"], threads_size: 0, heap_size: 2 << 20 }
    expect too_large.verdict().want == :nothing
    wait(5s)
    expect finished_samples(group) == samples and samples.size == 3 and samples.all(has_file)

    fitting = Caller { ..too_large, number: 4, heap_size: 1 << 20 }
    expect fitting.verdict().want == :everything and finished_samples(group) == samples[..1]
    expect samples_of(fitting.group()).allowance == 2
  })
}

// ## Races and failures

// Its dump is cheap enough for a scene that runs many times.
fn small(number: Int) -> Caller { Caller { number, version: "{number}.0", stack: ["a"] } }

fn upload_three_small() -> List<SampleId> {
  for number in 0..3 { expect small(number).upload() == :everything }
  finished_samples(group)
}

test "two developers and a crash that arrive at once remove each sample once, and no more" {
  with_server(() => {
    samples = upload_three_small()
    for name in ["one", "other"] { client.sign_in(name) }
    (one, other, want) = simulate(only: [], () => {
      tasks.all(
        () => send("one", "ALLOW {group} 2"),
        () => send("other", "ALLOW {group} 2"),
        () => small(3).verdict().want,
      )
    })

    // The crash has a place only if it came first, and then one more sample has to go.
    gone = if want == :everything { 2 } else { 1 }
    expect Set.of([one, other]) == Set.of(["OK \{}", removing(samples[1..1 + gone])])
    expect finished_samples(group) == [samples[0]] + samples[1 + gone..]
    expect samples_of(group).promised == gone - 1
  })
}

test "whatever fails, an ALLOW happens whole or not at all, and its reply says which" {
  with_server(() => {
    samples = upload_three_small()
    client.sign_in("ann")
    reply = simulate(() => send("ann", "ALLOW {group} 1"))

    wait(5s)
    if each(true, false) { power_loss() } else { kill() }
    start([])
    wait(2m)
    is_done = samples_of(group).allowance == 1
    if not reply.is_empty() {
      expect reply == if is_done { removing(samples[1..]) } else { "ERR busy" }
    }

    expect samples_of(group).allowance == if is_done { 1 } else { 8 }
    expect finished_samples(group) == samples[..if is_done { 1 } else { 3 }]
    expect samples.filter(has_file) == finished_samples(group)
  })
}

test "an ALLOW whose sync fails may have been saved, so it gets no reply in place of a refusal" {
  with_server(() => {
    samples = upload_three_small()
    client.sign_in("ann")
    set_disk_fault(:error)
    reply = scenarios.write_bytes("ann", "ALLOW {group} 1\n", 1s)
    expect reply.bytes().is_empty() and reply.is_closed()

    set_disk_fault(:ok)
    wait(20s)
    expect allow(1) == removing(samples[1..])
  })
}
