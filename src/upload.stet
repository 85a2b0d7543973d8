// How far a promised sample has got. Its sections arrive in order, in pieces of a fixed size.
import json { Json }
import server/store
import ./collection { Sample, SampleId }
import ./signature { GroupId }
import ./summary { Section, SectionName }

// Only a section's last piece is shorter, so a caller can't keep its place by sending single bytes.
pub const piece_size = 1 << 20

pub type PieceSize = Int where 1 <= it <= piece_size
pub data Piece is Json { section: SectionName, offset: Size, size: PieceSize }

pub type Upload {
  pub readonly group: GroupId,
  pub readonly sample: SampleId,
  pub readonly is_whole: Bool,
  pub readonly remaining: List<Section>,  // The first is the one that's arriving.
  pub readonly offset: Size = 0,          // How much of that one has arrived.
}
  where remaining.size > 0
    and offset < remaining[0].size
    and remaining.all(section => section.size > 0)

pub Upload is store.Row

pub fn Upload.new(group: GroupId, sample: Sample) -> Upload {
  Upload { group, sample: sample.id, is_whole: sample.is_whole, remaining: sample.sections }
}

pub fn Upload.next_piece(self) -> Piece {
  section = @remaining[0]
  Piece { section: section.name, offset: @offset, size: min(section.size - @offset, piece_size) }
}
