// The samples' bytes. Each sample is one file, which has its sections one after another.
import io
import ./collection { SampleId }

pub type DumpFiles { folder: Path }

pub fn DumpFiles.open(data: Path) -> DumpFiles {
  folder: Path = "{data}/dumps"
  io.make_folders(folder)
  DumpFiles { folder }
}

fn DumpFiles.path_of(self, sample: SampleId) -> Path { "{@folder}/{sample}" }

// Returns once the bytes would survive a power failure.
pub fn DumpFiles.write(self, sample: SampleId, position: Size, bytes: [u8]) {
  claim if succeeds {
    after io.File.write_at returned _ { io.File.sync returned _ }
  }

  file = io.open_to_write(@path_of(sample), create: position == 0)
  file.write_at(position, bytes)
  file.sync()
}
