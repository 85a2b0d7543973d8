// Scenes in which something else damages a sample's file, as a bad disk or a restored backup might.
import server/scenarios { close, read_file_bytes, remove_file, write_bytes, write_file }
import ./client { Caller, fetch, finished_samples, heap, threads, with_server }

with scenarios

fn only_file() -> Text {
  [name] = io.list_names("data/dumps") else panic("there should be one file")
  "data/dumps/{name}"
}

test "an upload whose file was cut short starts again" {
  with_server(() => {
    caller = Caller { number: 1 }
    _ = caller.report()
    _ = caller.send_piece(threads)
    write_file(only_file(), "<thr")

    expect caller.send_piece(heap) == "ERR unwanted"
    expect caller.upload() == :everything
    sample = finished_samples(caller.group())[0]
    expect fetch(caller.group(), sample, "threads") == caller.bytes_of("threads")
  })
}

test "a download from a file that was changed breaks off" {
  with_server(() => {
    caller = Caller { number: 1 }
    _ = caller.upload()
    write_file(only_file(), "x".repeat(50))

    sample = finished_samples(caller.group())[0]
    client.sign_in("ann")
    reply = write_bytes("ann", "FETCH {caller.group()} {sample} heap 0\n", 1s)
    expect reply.bytes() == "OK \{\"size\":30}\n" and reply.is_closed()
  })
}

// ## Any damage

type Damage = removed | emptied | shortened | lengthened | first_byte | last_byte

fn damage_file(damage: Damage) {
  path = only_file()
  bytes = read_file_bytes(path) else panic("it was just listed")
  match damage {
    :removed => remove_file(path)
    :emptied => write_file(path, "")
    :shortened => write_file(path, bytes[..bytes.size - 1])
    :lengthened => write_file(path, concat([bytes, "#"]))
    :first_byte => write_file(path, concat(["#", bytes[1..]]))
    :last_byte => write_file(path, concat([bytes[..bytes.size - 1], "#"]))
  }
}

// Returns none unless all the bytes that the reply announced arrive.
fn try_fetch(caller: Caller, section: Str, offset: Int) -> List<u8>? {
  sample = finished_samples(caller.group())[0]
  client.sign_in("ann")
  reply = write_bytes("ann", "FETCH {caller.group()} {sample} {section} {offset}\n", 1s).bytes()
  close("ann")
  (header, rest) = reply.cut('\n')
  bytes = try rest
  if header == "OK \{\"size\":{bytes.size}}" { bytes } else { none }
}

test "whatever happens to a file, a download finishes just if its section is as it was described" {
  with_server(() => {
    caller = Caller { number: 1, heap_size: 2 * chunk_size + 9 }
    _ = caller.upload()
    path = only_file()
    damage_file(each(Damage.all))

    on_disk = read_file_bytes(path) else []
    for (name, start) in [("threads", 0), ("heap", caller.threads_size)] {
      described = caller.bytes_of(name)
      is_intact = on_disk.slice(start, start + described.size) == described
      for offset in [0, 1, described.size - 1] {
        fetched = try_fetch(caller, name, offset)
        if is_intact { expect fetched == described[offset..] } else { expect fetched?.size is none }
      }
    }
  })
}

test "whatever changes the length of an upload's file, its caller can still give the exact dump" {
  with_server(() => {
    caller = Caller { number: 1 }
    _ = caller.report()
    _ = caller.send_piece(threads)
    damage: Damage = each(:removed, :emptied, :shortened, :lengthened)
    damage_file(damage)

    _ = caller.send_piece(heap)
    expect caller.upload() == if damage == :lengthened { :nothing } else { :everything }
    for name in ["threads", "heap"] { expect try_fetch(caller, name, 0) == caller.bytes_of(name) }
  })
}
