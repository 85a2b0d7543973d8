import ./fixtures { sample }

// Two sections have the same bytes if they have the same `contents`.
fn section(name: summary.SectionName, size: summary.SectionSize, contents: Int) -> Section {
  Section { name, size, sha256: contents.hex(64) }
}

fn dump(contents: Int) -> List<Section> {
  [section("threads", 1 << 20, contents), section("heap", (1 << 20) + 1, contents)]
}

test "everything is lacking until there's a whole dump" {
  expect lacking([], dump(1)) == dump(1)
  expect lacking([sample("partial", is_whole: false, sections: dump(1)[..1])], dump(1)) == dump(1)
}

test "a dump that's here already isn't wanted" {
  expect lacking([sample("whole", sections: dump(1))], dump(1)).is_empty()
}

test "a large section is wanted once, and a small one three times" {
  var samples: List<Sample> = [sample("whole", sections: dump(1))]
  for contents in 2..=3 {
    threads = dump(contents)[0]
    expect lacking(samples, dump(contents)) == [threads]
    samples.push(sample("partial", is_whole: false, sections: [threads]))
  }

  expect lacking(samples, dump(4)).is_empty()
}

test "a kind of section that no sample has is wanted, however large it is" {
  gpu = section("gpu", 1 << 30, 1)
  expect lacking([sample("whole", sections: dump(1))], dump(1) + [gpu]) == [gpu]
}
