// How far a promised sample has got. Its sections arrive in order, in pieces of a fixed size.
import json { Json }
import sha256
import server/store
import ./collection { Sample, SampleId }
import ./running_hash { is_hash_of }
import ./signature { GroupId }
import ./summary { Section, SectionName }

// Only a section's last piece is shorter, so a caller can't keep its place by sending single bytes.
pub const piece_size = 1 << 20

pub type PieceSize = Int where 1 <= it <= piece_size
pub data Piece is Json { section: SectionName, offset: Size, size: PieceSize }

// The saved layout has this default. Code calls `running_hash.start`, whose claim a proof can use.
const empty_hash = sha256.Sha256.new().save_state()

pub type Upload {
  pub readonly group: GroupId,
  pub readonly sample: SampleId,
  pub readonly is_whole: Bool,
  // The upload is abandoned unless its next piece comes before this.
  pub readonly deadline: Moment,
  pub readonly remaining: List<Section>,  // The first is the one that's arriving.
  pub readonly offset: Size = 0,          // How much of that one has arrived.
  hash_state: [u8; 106] = empty_hash,     // Its hash so far, so that it needn't be read again.
  pub readonly position: Size = 0,        // How much of the whole sample has arrived.
}
  where remaining.size > 0
    and offset < remaining[0].size
    and remaining.all(section => section.size > 0)

pub Upload is store.Row

pub fn Upload.new(group: GroupId, sample: Sample, deadline: Moment) -> Upload {
  claim result.remaining == sample.sections and result.offset == 0 and result.position == 0
  claim is_hash_of(result.hash_state, [])

  Upload {
    group,
    sample: sample.id,
    is_whole: sample.is_whole,
    deadline,
    remaining: sample.sections,
    hash_state: running_hash.start(),
  }
}

// Takes how far a piece has got. The upload keeps its own group and sample, whatever it's given.
pub fn Upload.advanced_to(self, reached: Upload, deadline: Moment) -> Upload {
  claim result.group == @group and result.sample == @sample and result.deadline == deadline
  claim Upload {
    ..result,
    group: reached.group,
    sample: reached.sample,
    deadline: reached.deadline,
  } == reached

  Upload { ..reached, group: @group, sample: @sample, deadline }
}

pub fn Upload.is_overdue(self, now: Moment) -> Bool { now >= @deadline }

pub fn Upload.next_piece(self) -> Piece {
  section = @remaining[0]
  Piece { section: section.name, offset: @offset, size: min(section.size - @offset, piece_size) }
}

spec fn Upload.bytes_left(self) -> Int { @remaining.sum(section => section.size) - @offset }

pub type Progress =
  | unfinished(Upload)
  | finished
  | mismatched  // A section has arrived, and it isn't the one that the summary described.

// How the upload has to stand once these bytes of its current section have arrived.
spec fn Upload.is_right_progress(self, arrived: [u8], progress: Progress) -> Bool {
  section = @remaining[0]
  if arrived.size < section.size {
    progress is :unfinished(next)
      and next.remaining == @remaining
      and next.offset == arrived.size
      and is_hash_of(next.hash_state, arrived)
  } else if running_hash.hex_hash_of(arrived) != section.sha256 {
    progress is :mismatched
  } else if @remaining.size == 1 {
    progress is :finished
  } else {
    progress is :unfinished(next)
      and next.remaining == @remaining[1..]
      and next.offset == 0
      and is_hash_of(next.hash_state, [])
  }
}

// Returns how the upload stands once it has the bytes of its next piece.
pub fn Upload.after_piece(self, bytes: [u8]) -> Progress {
  require bytes.size == @next_piece().size

  // A piece moves the upload on by just its size, and the last one alone can finish it.
  claim if result is :unfinished(next) {
    next.position == @position + bytes.size and next.bytes_left() == @bytes_left() - bytes.size
  }

  claim if result is :finished { @bytes_left() == bytes.size }

  // **Checked sections.** A section ends at its last byte, and is accepted just if all of its bytes
  // have the hash that the summary gave. `earlier` is what had arrived of it before this piece.
  claim every earlier: List<u8> {
    if is_hash_of(@hash_state, earlier) and earlier.size == @offset {
      @is_right_progress(earlier + bytes, result)
    }
  }

  hash_state = running_hash.with_more(@hash_state, bytes)
  (section, offset, position) = (@remaining[0], @offset + bytes.size, @position + bytes.size)
  if offset < section.size {
    return :unfinished(Upload { ..self, offset, position, hash_state })
  }

  if running_hash.hex_digest(hash_state) != section.sha256 { return :mismatched }
  if @remaining.size == 1 { return :finished }
  :unfinished(Upload {
    ..self,
    remaining: @remaining[1..],
    offset: 0,
    position,
    hash_state: running_hash.start(),
  })
}
