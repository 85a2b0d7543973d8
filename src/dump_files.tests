// Scenes in which something else damages a sample's file, as a bad disk or a restored backup might.
import server/scenarios { read_file_bytes, write_bytes, write_file }
import ./client { Caller, fetch, heap, samples_of, threads, with_server }

with scenarios

fn only_file() -> Text {
  [name] = io.list_names("data/dumps") else panic("there should be one file")
  "data/dumps/{name}"
}

test "an upload whose file was cut short starts again" {
  with_server(() => {
    caller = Caller { number: 1 }
    _ = caller.report()
    _ = caller.send_piece(threads)
    write_file(only_file(), "<thr")

    expect caller.send_piece(heap) == "ERR unwanted"
    expect caller.upload() == :everything
    sample = samples_of(caller.group()).finished[0].sample
    expect fetch(caller.group(), sample, "threads") == caller.bytes_of("threads")
  })
}

test "a download from a file that was changed breaks off" {
  with_server(() => {
    caller = Caller { number: 1 }
    _ = caller.upload()
    write_file(only_file(), "x".repeat(50))

    sample = samples_of(caller.group()).finished[0].sample
    client.sign_in("ann")
    reply = write_bytes("ann", "FETCH {caller.group()} {sample} heap 0\n", 1s)
    expect reply.bytes() == "OK \{\"size\":30}\n" and reply.is_closed()
  })
}
