import codec

const heap_size = 2 * piece_size + 5

fn section_of(name: SectionName, bytes: [u8]) -> Section {
  Section { name, size: bytes.size, sha256: codec.hex(sha256.sha256(bytes)) }
}

fn upload_of(sections: List<Section>) -> Upload {
  Upload {
    group: GroupId("group"),
    sample: SampleId("sample"),
    is_whole: true,
    deadline: Moment.epoch(),
    remaining: sections,
  }
}

fn Upload.continued(self, bytes: [u8]) -> Upload {
  :unfinished(next) = @after_piece(bytes) else panic("the upload ended")
  next
}

test "sections arrive in order, in whole pieces and then the rest" {
  heap = List.filled_by(heap_size, i => u8(i % 251))
  var upload = upload_of([section_of("heap", heap), section_of("threads", "abc")])
  for (offset, size) in [(0, piece_size), (piece_size, piece_size), (2 * piece_size, 5)] {
    expect upload.next_piece() == Piece { section: "heap", offset, size }
    expect upload.position == offset
    upload = upload.continued(heap[offset..offset + size])
  }

  expect upload.next_piece() == Piece { section: "threads", offset: 0, size: 3 }
  expect upload.position == heap_size
  expect upload.after_piece("abc") is :finished
  expect upload.after_piece("abd") is :mismatched
}

test "a wrong byte in an early piece is noticed when its section ends" {
  heap = List.filled(piece_size + 1, u8(7))
  upload = upload_of([section_of("heap", heap)])
  var wrong = copy heap[..piece_size]
  wrong[9] = 8
  expect upload.continued(wrong).after_piece([7]) is :mismatched
  expect upload.continued(heap[..piece_size]).after_piece([7]) is :finished
}
