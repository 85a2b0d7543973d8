// Scenes in which something else damages a sample's file, as a bad disk or a restored backup might.
import server/scenarios { close, read_file_bytes, remove_file, write_bytes, write_file }
import /test/support/wire
import ./client {
  ask, body_of, Caller, fetch, finished_samples, hash_of, heap, large_heap_end, large_heap_start,
  large_threads, samples_of, send, threads, with_server,
}
import ./reporting { Verdict }

with scenarios

fn only_file() -> Text {
  [name] = io.list_names("data/dumps") else panic("there should be one file")
  "data/dumps/{name}"
}

test "an upload whose file was cut short starts again" {
  with_server(() => {
    caller = Caller { number: 1 }
    _ = caller.report()
    _ = caller.send_piece(threads)
    write_file(only_file(), "<thr")

    expect caller.send_piece(heap) == "ERR unwanted"
    expect caller.upload() == :everything
    sample = finished_samples(caller.group())[0]
    expect fetch(caller.group(), sample, "threads") == caller.bytes_of("threads")
  })
}

test "a download from a file that was changed breaks off" {
  with_server(() => {
    caller = Caller { number: 1 }
    _ = caller.upload()
    write_file(only_file(), "x".repeat(50))

    sample = finished_samples(caller.group())[0]
    client.sign_in("ann")
    reply = write_bytes("ann", "FETCH {caller.group()} {sample} heap 0\n", 1s)
    expect reply.bytes() == "OK \{\"size\":30}\n" and reply.is_closed()
  })
}

test "an empty section is never asked for, listed or fetched" {
  with_server(() => {
    caller = Caller { number: 1, stack: ["a"] }.with_large_dump()
    sections = caller.sections() + [wire.Section { name: "empty", size: 0, sha256: hash_of("") }]
    verdict = body_of<Verdict>(send("caller", wire.report_line(1, caller.stack, sections)))
    expect verdict.want == :everything and verdict.sections == ["threads", "heap"]
    for piece in [large_threads, large_heap_start, large_heap_end] {
      expect caller.send_piece(piece).starts_with("OK")
    }

    [line] = samples_of(verdict.group).finished else panic("there should be one sample")
    expect line.is_complete and line.sections.map(section => section.name) == ["threads", "heap"]
    expect ask("FETCH {verdict.group} {line.sample} empty 0") == "ERR missing"
  })
}

test "a sample whose file is gone stays listed, and isn't replaced until it's deleted" {
  with_server(() => {
    first = Caller { number: 1, stack: ["a"] }.with_large_dump()
    (second, group) = (Caller { ..first, number: 2, threads_like: 1 }, first.group())
    expect first.upload() == :everything
    sample = finished_samples(group)[0]
    remove_file(only_file())

    client.sign_in("ann")
    reply = write_bytes("ann", "FETCH {group} {sample} heap 0\n", 1s)
    expect reply.bytes() == "ERR busy\n" and reply.is_closed()
    expect finished_samples(group) == [sample] and second.verdict().want == :nothing

    expect ask("DELETE {group} {sample}") == "OK \{}"
    expect second.verdict().want == :everything
  })
}

// ## Any damage

type Damage = removed | emptied | shortened | lengthened | first_byte | last_byte

fn damage_file(damage: Damage) {
  path = only_file()
  bytes = read_file_bytes(path) else panic("it was just listed")
  match damage {
    :removed => remove_file(path)
    :emptied => write_file(path, "")
    :shortened => write_file(path, bytes[..bytes.size - 1])
    :lengthened => write_file(path, concat([bytes, "#"]))
    :first_byte => write_file(path, concat(["#", bytes[1..]]))
    :last_byte => write_file(path, concat([bytes[..bytes.size - 1], "#"]))
  }
}

// Returns none unless all the bytes that the reply announced arrive.
fn try_fetch(caller: Caller, section: Str, offset: Int) -> List<u8>? {
  sample = finished_samples(caller.group())[0]
  client.sign_in("ann")
  reply = write_bytes("ann", "FETCH {caller.group()} {sample} {section} {offset}\n", 1s).bytes()
  close("ann")
  (header, rest) = reply.cut('\n')
  bytes = try rest
  if header == "OK \{\"size\":{bytes.size}}" { bytes } else { none }
}

test "whatever happens to a file, a download finishes just if its section is as it was described" {
  with_server(() => {
    caller = Caller { number: 1, heap_size: 2 * chunk_size + 9 }
    _ = caller.upload()
    path = only_file()
    damage_file(each(Damage.all))

    on_disk = read_file_bytes(path) else []
    for (name, start) in [("threads", 0), ("heap", caller.threads_size)] {
      described = caller.bytes_of(name)
      is_intact = on_disk.slice(start, start + described.size) == described
      for offset in [0, 1, described.size - 1] {
        fetched = try_fetch(caller, name, offset)
        if is_intact { expect fetched == described[offset..] } else { expect fetched?.size is none }
      }
    }
  })
}

test "whatever changes the length of an upload's file, its caller can still give the exact dump" {
  with_server(() => {
    caller = Caller { number: 1 }
    _ = caller.report()
    _ = caller.send_piece(threads)
    damage: Damage = each(:removed, :emptied, :shortened, :lengthened)
    damage_file(damage)

    _ = caller.send_piece(heap)
    expect caller.upload() == if damage == :lengthened { :nothing } else { :everything }
    for name in ["threads", "heap"] { expect try_fetch(caller, name, 0) == caller.bytes_of(name) }
  })
}
