// The samples' bytes. Each sample is one file, which has its sections one after another.
import error
import io
import json { Json }
import server/jobs
import server/saved_state { Tx }
import server/slots
import ./collection { Sample, SampleId }
import ./summary { CrashId }

const chunk_size = 128 << 10

pub type DumpFiles { folder: Path }

pub fn DumpFiles.open(data: Path) -> DumpFiles {
  folder: Path = "{data}/dumps"
  io.make_folders(folder)
  DumpFiles { folder }
}

fn DumpFiles.path_of(self, sample: SampleId) -> Path { "{@folder}/{sample}" }

// Runs `work` while nothing else writes or removes a file of this crash. A caller that reconnects
// may have two pieces here at once. Returns none if the wait is too long.
pub fn with_lock<T, E>(crash: CrashId, work: fn() -> T fails E) -> T? fails E {
  slots.run_when_free("files of {crash}", () => 1, 30s, work)
}

// Returns once the bytes would survive a power failure.
pub fn DumpFiles.write(self, sample: SampleId, position: Size, bytes: [u8]) {
  claim before io.File.write_at(_, at, written) { at == position and written == bytes }
  claim if succeeds { io.File.write_at returned _ }
  claim if succeeds {
    after io.File.write_at returned _ { io.File.sync returned _ }
  }

  file = io.open_to_write(@path_of(sample), create: position == 0)

  // An earlier try may have left bytes here. If its sync failed, writing over them wouldn't save
  // them, so they're cut off first.
  if file.size() > position { file.resize(position) }
  file.write_at(position, bytes)
  file.sync()
}

// A run of bytes in an open file, which stays readable even if its sample is removed meanwhile.
pub type Download { file: io.File, position: Int, pub readonly remaining: Int }

pub fn DumpFiles.download(self, sample: SampleId, position: Int, size: Int) -> Download {
  Download { file: io.open(@path_of(sample)), position, remaining: size }
}

pub fn Download.next_chunk(edit self) -> List<u8> {
  var chunk = List.filled(min(@remaining, chunk_size), u8(0))
  if @file.read_at(@position, edit chunk) < chunk.size { fail @file.error(:changed) }
  @position += chunk.size
  @remaining -= chunk.size
  chunk
}

// ## Removing
// A file is removed by a job, which is saved in the change that drops its sample. So a crash can
// neither leave a file behind, nor remove one that's still listed.

pub data Removal { crash: CrashId, sample: SampleId }
pub Removal is Json { is_saved = true }

pub data Removals {}

pub Removals is jobs.Queue {
  name = "file removals"
  Value = Removal
}

pub fn remove_later(edit tx: Tx, sample: Sample) {
  Removals {}.add(edit tx, "{sample.id}", Removal { crash: sample.crash, sample: sample.id })
}

pub fn DumpFiles.remove(self, removal: Removal) fails error.Error {
  claim before io.remove(path, _) { path == @path_of(removal.sample) }

  // Without the lock, a piece that's being saved could create the file again.
  with_lock(removal.crash, () => {
    io.remove(@path_of(removal.sample)) catch e { fail e.error() }
  }) else fail error.other("a piece is still being written")
}
