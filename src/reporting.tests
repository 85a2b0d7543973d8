import tasks
import server/scenarios
import ./client { ask, Caller, send, with_server }

with scenarios

test "a build's first crash is asked for everything, the next few for a section, the rest for nothing" {
  with_server(() => {
    verdicts = [1, 2, 3, 4].map(number => Caller { number, heap_size: 2 << 20 }.verdict())
    expect verdicts.map(verdict => verdict.want) == [:everything, :sections, :sections, :nothing]
    expect verdicts[0].sections == ["threads", "heap"] and verdicts[1].sections == ["threads"]
    expect verdicts[0].next == Piece { section: "threads", offset: 0, size: 20 }
    expect verdicts[3].next is none

    expect Caller { number: 5, version: "2.0" }.verdict().want == :everything
    expect Caller { number: 6, platform: "mac" }.verdict().want == :everything
    expect ask("GROUPS").contains(`"crashes":6`)
  })
}

test "a crash with nothing to upload is counted, and takes no place" {
  with_server(() => {
    expect Caller { number: 1, threads_size: 0, heap_size: 0 }.verdict().want == :nothing
    verdict = Caller { number: 2, heap_size: 0 }.verdict()
    expect verdict.want == :everything and verdict.sections == ["threads"]
    expect ask("GROUPS").contains(`"crashes":2`)
  })
}

test "a table that names a section twice is refused" {
  with_server(() => {
    expect send("caller", Caller { number: 1 }.report_line().replace("heap", "threads"))
      == "ERR bad"
  })
}

test "callers who arrive at once get no more places than the allowance, and all are counted" {
  with_server(settings: ["--allowance", "2"], () => {
    wanted = simulate(only: [], () => tasks.map_index(4, number => {
      Caller { number, version: "{number}.0" }.verdict().want
    }))

    expect wanted.count(want => want == :everything) == 2
    expect wanted.count(want => want == :nothing) == 2
    expect ask("GROUPS").contains(`"crashes":4`)
  })
}
