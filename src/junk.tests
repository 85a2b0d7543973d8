// Scenes in which strangers send junk, which the server can't tell from a dump.
import server/scenarios { kill, start, wait }
import ./client { ask, Caller, fetch, finished_samples, listed_groups, samples_of, with_server }
import ./collection { SampleId }

with scenarios

const real = Caller { number: 1, version: "2.0", stack: ["a"] }.with_large_dump()
const junk = Caller { ..real, number: 2, threads_size: 1, heap_size: 1 }

fn junk_of_version(number: Int) -> Caller {
  Caller { ..junk, number: 100 + number, version: "9.{number}" }
}

fn threads_only(number: Int, threads_size: Size, version: Str = "2.0") -> Caller {
  Caller { ..real, number, version, threads_size, heap_size: 0 }
}

// Uploads a dump, which has to be wanted whole, and returns its sample.
fn add_complete(caller: Caller) -> SampleId {
  expect caller.upload() == :everything
  line = samples_of(caller.group()).finished.last() else panic("there should be a sample")
  expect line.is_complete
  line.sample
}

test "junk and seven made-up versions don't remove a group's real dump" {
  with_server(() => {
    (kept, _) = (add_complete(real), add_complete(junk))
    for number in 0..7 { expect junk_of_version(number).verdict().want == :everything }

    wait(5s)  // A removed sample's file would be gone by now.
    expect samples_of(real.group()).promised == 7 and finished_samples(real.group()) == [kept]
    for name in ["threads", "heap"] {
      expect fetch(real.group(), kept, name) == real.bytes_of(name)
    }
  })
}

test "another group's dump takes the space of the junk, and not of the real dump" {
  with_server(settings: ["--space-mib", "5"], () => {
    (kept, _) = (add_complete(real), add_complete(junk))
    expect Caller { ..real, number: 3, stack: ["b"], threads_size: 0 }.verdict().want == :everything
    expect finished_samples(real.group()) == [kept]
  })
}

test "a dump that would need the real dump's space is treated like any that doesn't fit" {
  with_server(settings: ["--space-mib", "5"], () => {
    samples: List<SampleId> = [add_complete(real), add_complete(junk)]
    verdict = Caller { ..real, number: 3, stack: ["b"], heap_size: 3 << 20 }.verdict()
    expect verdict.want == :sections and verdict.sections == ["threads"]
    expect finished_samples(real.group()) == samples
  })
}

test "once a developer deletes the first complete sample, the next earliest is kept" {
  with_server(settings: ["--allowance", "3"], () => {
    samples = [1, 2, 3].map(number => add_complete(threads_only(number, number * 10)))
    expect ask("DELETE {real.group()} {samples[0]}") == "OK \{}"
    kill()
    start([])

    expect [0, 1, 2].map(number => junk_of_version(number).verdict().want)
      == [:everything, :everything, :nothing]
    expect finished_samples(real.group()) == [samples[1]]
  })
}

fn representative() -> SampleId? { listed_groups()[0].representative }

test "junk of the same build doesn't become the representative" {
  with_server(() => {
    (dump, _) = (add_complete(real), add_complete(junk))
    expect representative() == dump
  })
}

test "the representative is the largest dump of the newest build, and the later of two alike" {
  with_server(() => {
    (dump, _) = (add_complete(real), add_complete(threads_only(2, 900)))
    expect representative() == dump

    for number in [3, 4] {
      newest = add_complete(threads_only(number, 900, "2.1"))
      expect representative() == newest
    }
  })
}
