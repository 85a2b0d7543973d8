import tasks
import server/scenarios {
  close, count_files_containing, kill, move_clock, power_loss, start, wait, write_bytes,
}
import ./browsing { SampleListing }
import ./client {
  ask, Caller, fetch, finished_samples, heap, large_heap_end, large_heap_start, large_threads,
  listed_groups, samples_of, send, threads, with_server,
}

with scenarios

const done = `OK {"is_done":true}`

test "a build's first crash is asked for everything, the next few for a section, the rest for nothing" {
  with_server(() => {
    verdicts = [1, 2, 3, 4].map(number => Caller { number, heap_size: 2 << 20 }.verdict())
    expect verdicts.map(verdict => verdict.want) == [:everything, :sections, :sections, :nothing]
    expect verdicts[0].sections == ["threads", "heap"] and verdicts[1].sections == ["threads"]
    expect verdicts[0].next == Piece { section: "threads", offset: 0, size: 20 }
    expect verdicts[3].next is none

    expect Caller { number: 5, version: "2.0" }.verdict().want == :everything
    expect Caller { number: 6, platform: "mac" }.verdict().want == :everything
    expect ask("GROUPS").contains(`"crashes":6`)
  })
}

test "two copies of a small section that are the same count as one of its three" {
  with_server(() => {
    first = Caller { number: 1 }.with_large_dump()
    expect first.upload() == :everything and Caller { ..first, number: 2 }.upload() == :sections
    group = first.group()
    expect ask("DELETE {group} {finished_samples(group)[0]}") == "OK \{}"

    wanted = [(3, 2), (4, 4), (5, 5), (6, 6)].map(((number, threads_like)) => {
      Caller { ..first, number, threads_like }.upload()
    })

    expect wanted == [:everything, :sections, :sections, :nothing]
    expect samples_of(group).finished.map(line => line.sections.size) == [1, 2, 1, 1]
  })
}

test "a crash with nothing to upload is counted, and takes no place" {
  with_server(() => {
    expect Caller { number: 1 }.without_dump().verdict().want == :nothing
    verdict = Caller { number: 2, heap_size: 0 }.verdict()
    expect verdict.want == :everything and verdict.sections == ["threads"]
    expect ask("GROUPS").contains(`"crashes":2`)
  })
}

test "a table that names a section twice is refused" {
  with_server(() => {
    expect send("caller", Caller { number: 1 }.report_line().replace("heap", "threads"))
      == "ERR bad"
  })
}

test "callers who arrive at once get no more places than the allowance, and all are counted" {
  with_server(settings: ["--allowance", "2"], () => {
    wanted = simulate(only: [], () => tasks.map_index(4, number => {
      Caller { number, version: "{number}.0" }.verdict().want
    }))

    expect wanted.count(want => want == :everything) == 2
    expect wanted.count(want => want == :nothing) == 2
    expect ask("GROUPS").contains(`"crashes":4`)
  })
}

test "an upload resumes after a cut connection and a power failure, at the piece that it lacks" {
  with_server(() => {
    caller = Caller { number: 1, heap_size: upload.piece_size + 30 }
    first = Piece { ..heap, size: upload.piece_size }
    last = Piece { ..heap, offset: upload.piece_size }
    _ = caller.report()
    for piece in [threads, first] { expect caller.send_piece(piece).starts_with("OK") }

    _ = write_bytes("cut", "{caller.piece_line(last, caller.bytes_in(last))}\nhalf", 1s)
    close("cut")
    power_loss()
    start([])

    verdict = caller.verdict()
    expect not verdict.is_new and verdict.sections == ["heap"] and verdict.next == last
    expect caller.send_piece(last) == done
    expect caller.verdict().want == :nothing
  })
}

test "a piece that's damaged, out of order or not asked for changes nothing" {
  with_server(() => {
    caller = Caller { number: 1 }
    expect caller.send_piece(threads) == "ERR unwanted"

    _ = caller.report()
    line = caller.piece_line(threads, caller.bytes_in(threads))
    expect send("noisy", line, "x".repeat(20)) == "ERR damaged"
    expect caller.send_piece(heap) == "ERR order"
    expect caller.send_piece(Piece { ..threads, size: 19 }) == "ERR order"
    expect send("greedy", line.replace(" 20 ", " 1048577 ")) == "ERR bad"

    expect caller.send_piece(threads).starts_with("OK")
    expect caller.send_piece(threads) == "ERR order"
    expect caller.send_piece(heap) == done
    expect caller.send_piece(heap) == "ERR unwanted"
  })
}

test "a section that isn't the one described ends its upload, and frees the place" {
  with_server(settings: ["--allowance", "1"], () => {
    (liar, other) = (Caller { number: 1 }, Caller { number: 2 })
    _ = liar.report()
    expect other.verdict().want == :nothing

    bytes = other.bytes_in(threads)
    expect send("liar", liar.piece_line(threads, bytes), bytes) == "ERR mismatch"
    expect other.upload() == :everything
  })
}

test "a crash whose dump didn't match is never asked again, so a good crash's dump arrives" {
  with_server(() => {
    damaged = Caller { number: 1 }.with_large_dump()
    group = damaged.group()
    expect damaged.verdict().want == :everything
    for piece in [large_threads, large_heap_start] {
      expect damaged.send_piece(piece).starts_with("OK")
    }

    expect damaged.send_changed_piece(large_heap_end) == "ERR mismatch"

    declined = Verdict { group, is_new: false, want: :nothing }
    expect damaged.verdict() == declined and damaged.send_piece(large_threads) == "ERR unwanted"
    kill()
    start([])
    expect damaged.verdict() == declined and damaged.send_piece(large_threads) == "ERR unwanted"

    expect Caller { ..damaged, number: 2 }.upload() == :everything
    SampleListing { promised, finished, .. } = samples_of(group)
    expect promised == 0 and finished.size == 1
    expect listed_groups().map(line => (line.representative, line.tally.value.crashes))
      == [(finished[0].sample, 2)]

    expect ask("DELETE {group} {finished[0].sample}") == "OK \{}"
    expect damaged.verdict() == declined
  })
}

test "a mismatch outlasts a mark and a new allowance, and is held against just that crash's id" {
  with_server(() => {
    first = Caller { number: 1, stack: ["a"] }.with_large_dump()
    (damaged, group) = (Caller { ..first, number: 2 }, first.group())
    expect first.upload() == :everything and damaged.verdict().sections == ["threads"]
    expect damaged.send_changed_piece(large_threads) == "ERR mismatch"
    for line in ["FIXED {group} 1", "REOPEN {group}", "ALLOW {group} 32"] {
      expect ask(line) == "OK \{}"
    }

    expect damaged.verdict().want == :nothing
    expect Caller { ..damaged, version: "2.0" }.report() == "ERR conflict"

    twin = Caller { ..damaged, number: 3, threads_like: 2, heap_like: 2 }
    expect twin.verdict().sections == ["threads"] and twin.upload() == :sections
    expect listed_groups()[0].tally.value.crashes == 3 and finished_samples(group).size == 2
  })
}

test "a crash is still asked after a damaged piece, and after its upload has run out" {
  with_server(settings: ["--patience", "2s"], () => {
    caller = Caller { number: 1 }
    _ = caller.report()
    expect send("noisy", caller.piece_line(threads, "other"), caller.bytes_in(threads))
      == "ERR damaged"
    expect caller.verdict().next == threads

    wait(3s)
    expect samples_of(caller.group()).promised == 0
    expect caller.upload() == :everything
    expect samples_of(caller.group()).finished.size == 1
  })
}

test "an abandoned upload frees its place and its file, and its crash stays counted" {
  with_server(settings: ["--allowance", "1", "--patience", "1m"], () => {
    (quitter, other) = (Caller { number: 1 }, Caller { number: 2 })
    _ = quitter.report()
    _ = quitter.send_piece(threads)
    wait(55s)
    expect other.verdict().want == :nothing
    expect count_files_containing("<threads of 1>") == 1

    if each(false, true) {
      kill()
      start([])
    }

    wait(10s)
    expect count_files_containing("<threads of 1>") == 0
    expect quitter.send_piece(heap) == "ERR unwanted"
    expect other.upload() == :everything
    expect quitter.verdict().want == :nothing
    expect ask("GROUPS").contains(`"crashes":2`)
  })
}

test "a piece keeps an upload's place, and asking again doesn't" {
  with_server(settings: ["--patience", "1m"], () => {
    caller = Caller { number: 1 }
    _ = caller.report()
    wait(40s)
    _ = caller.send_piece(threads)
    wait(40s)
    expect caller.verdict().next == heap

    wait(40s)
    expect caller.send_piece(heap) == "ERR unwanted"
    expect caller.verdict().next == threads  // The place is still free, so it starts again.
  })
}

test "when two versions of one piece arrive at once, the sample has the one that was confirmed" {
  with_server(() => {
    caller = Caller { number: 1, heap_size: 0 }
    _ = caller.report()
    versions = [caller.bytes_in(threads), Caller { number: 2 }.bytes_in(threads)]
    replies = simulate(only: [], () => tasks.map_index(2, i => {
      send("try-{i}", caller.piece_line(threads, versions[i]), versions[i])
    }))

    expect replies == [done, "ERR unwanted"] or replies == ["ERR unwanted", "ERR mismatch"]
    finished = samples_of(caller.group()).finished
    expect finished.size == replies.count(reply => reply == done)
    for line in finished {
      expect fetch(caller.group(), line.sample, "threads") == versions[0]
    }
  })
}

test "a new build takes a partial sample's place at once, and an old build's after a day" {
  with_server(settings: ["--allowance", "2"], () => {
    caller = Caller { number: 1, heap_size: 2 << 20 }
    expect caller.upload() == :everything
    expect Caller { ..caller, number: 2 }.upload() == :sections
    expect Caller { ..caller, number: 3 }.upload() == :nothing

    expect Caller { number: 4, version: "2.0" }.upload() == :everything
    expect Caller { number: 5, version: "3.0" }.upload() == :nothing
    move_clock(24h)
    expect Caller { number: 6, version: "3.0" }.upload() == :everything

    expect samples_of(caller.group()).finished.map(line => line.version) == ["1.0", "3.0"]
    wait(5s)
    expect count_files_containing("<threads of 2>") + count_files_containing("<threads of 4>") == 0
  })
}

test "new builds that arrive at once and then give up leave the group its first complete sample" {
  with_server(settings: ["--allowance", "2", "--patience", "10s"], () => {
    kept = Caller { number: 11, version: "old" }
    for caller in [kept, Caller { number: 10, version: "newer" }] { _ = caller.upload() }
    move_clock(24h)

    wanted = simulate(only: [], () => {
      tasks.map_index(3, number => Caller { number, version: "{number}.0" }.verdict().want)
    })

    expect wanted.count(want => want == :everything) == 1

    wait(15s)
    SampleListing { promised, finished, .. } = samples_of(kept.group())
    expect promised == 0 and finished.size == 1
    expect fetch(kept.group(), finished[0].sample, "heap") == kept.bytes_of("heap")
  })
}
