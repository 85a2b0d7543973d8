// The samples' bytes. Each sample is one file, which has its sections one after another.
import codec
import error
import io
import json { Json }
import sha256 { Sha256 }
import server/jobs
import server/saved_state { Tx }
import server/slots
import ./collection { Sample, SampleId }
import ./summary { CrashId, Section }

const chunk_size = 128 << 10

pub type DumpFiles { folder: Path }

pub fn DumpFiles.open(data: Path) -> DumpFiles {
  folder: Path = "{data}/dumps"
  io.make_folders(folder)
  DumpFiles { folder }
}

fn DumpFiles.path_of(self, sample: SampleId) -> Path { "{@folder}/{sample}" }

// Runs `work` while nothing else writes or removes a file of this crash. A caller that reconnects
// may have two pieces here at once. Returns none if the wait is too long.
pub fn with_lock<T, E>(crash: CrashId, work: fn() -> T fails E) -> T? fails E {
  slots.run_when_free("files of {crash}", () => 1, 30s, work)
}

// An upload's file no longer has all of its confirmed pieces, as after a backup is restored.
pub data PiecesLost {}

// Returns once the bytes would survive a power failure.
pub fn DumpFiles.write(self, sample: SampleId, position: Size, bytes: [u8]) {
  claim before io.open_to_write(path, _, _) { path == @path_of(sample) }
  claim before io.File.write_at(_, at, written) { at == position and written == bytes }
  claim if succeeds { io.File.write_at returned _ }
  claim if succeeds {
    after io.File.write_at returned _ { io.File.sync returned _ }
  }

  file = io.open_to_write(@path_of(sample), create: position == 0) catch failure {
    if failure.reason is :missing and position > 0 { fail PiecesLost {} }
    fail failure
  }

  size = file.size()
  if size < position { fail PiecesLost {} }

  // An earlier try may have left bytes here. If its sync failed, writing over them wouldn't save
  // them, so they're cut off first.
  if size > position { file.resize(position) }
  file.write_at(position, bytes)
  file.sync()
}

// A section in an open file, which stays readable even if its sample is removed meanwhile.
pub type Download {
  file: io.File,
  section: Section,
  start: Int,                   // Where the section starts in the file.
  pub readonly remaining: Int,  // How many of its last bytes are still to be sent.
  hashed: Int = 0,              // How many of its first bytes are in `hash`.
  hash: Sha256 = Sha256.new(),
}

pub fn DumpFiles.download(
  self,
  sample: SampleId,
  start: Int,
  section: Section,
  offset: Int,
) -> Download {
  Download { file: io.open(@path_of(sample)), section, start, remaining: section.size - offset }
}

// It fails in place of the last chunk unless the whole section has the hash that its summary gave.
pub fn Download.next_chunk(edit self) -> List<u8> {
  // The bytes before the offset aren't sent, but the hash covers them too.
  offset = @section.size - @remaining
  while @hashed < offset { _ = @read_towards(offset) }

  chunk = @read_towards(@section.size)
  @remaining -= chunk.size
  if @remaining == 0 and codec.hex(@hash.digest()) != @section.sha256 { fail @file.error(:changed) }

  chunk
}

// Reads and hashes the section's next chunk, which stops at `end` if that comes first.
fn Download.read_towards(edit self, end: Int) -> List<u8> {
  var chunk = List.filled(min(end - @hashed, chunk_size), u8(0))
  if @file.read_at(@start + @hashed, edit chunk) < chunk.size { fail @file.error(:changed) }
  @hash.add(chunk)
  @hashed += chunk.size
  chunk
}

// ## Removing
// A file is removed by a job, which is saved in the change that drops its sample. So a crash can
// neither leave a file behind, nor remove one that's still listed.

pub data Removal { crash: CrashId, sample: SampleId }
pub Removal is Json { is_saved = true }

pub data Removals {}

pub Removals is jobs.Queue {
  name = "file removals"
  Value = Removal
}

pub fn remove_later(edit tx: Tx, sample: Sample) {
  Removals {}.add(edit tx, "{sample.id}", Removal { crash: sample.crash, sample: sample.id })
}

pub fn DumpFiles.remove(self, removal: Removal) fails error.Error {
  claim before io.remove(path, _) { path == @path_of(removal.sample) }

  // Without the lock, a piece that's being saved could create the file again.
  with_lock(removal.crash, () => {
    io.remove(@path_of(removal.sample)) catch e { fail e.error() }
  }) else fail error.other("a piece is still being written")
}
