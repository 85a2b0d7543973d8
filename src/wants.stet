// Decides which sections of a dump to ask for, from the samples that its group has of the same
// build. Promised samples count too, or every caller would be asked until the first one finished.
import ./collection { Sample }
import ./summary { Section }

// A small section, such as the threads' stacks, is cheap enough to keep from several crashes.
const max_small_size = 1 << 20
const small_copies = 3

// NOTES.md's rule for one section. It has its own numbers, so that a slip in the code's would show.
spec fn is_worth_having(samples: [Sample], section: Section) -> Bool {
  copies = samples.count(sample => sample.sections.any(held => held.name == section.name))
  (every sample in samples { not sample.sections.has(section) })
    and (copies == 0 or (section.size <= 1_048_576 and copies < 3))
}

// Returns the sections that the build's samples still lack. Until there's a whole dump, that's all
// of them, since sections of different crashes don't add up to one that a debugger can open.
pub fn lacking(samples: [Sample], dump: [Section]) -> List<Section> {
  claim if not samples.any(sample => sample.is_whole) { result == dump }
  claim every section in result { dump.has(section) }

  // **No repeats.** Once there's a whole dump, nobody is asked for a section that's here already.
  claim if samples.any(sample => sample.is_whole) {
    every section in result {
      every sample in samples { not sample.sections.has(section) }
    }
  }

  // **Nothing is missed.** It asks for just the sections that are worth having, in the dump's
  // order.
  claim if samples.any(sample => sample.is_whole) {
    result == dump.filter(section => is_worth_having(samples, section))
  }

  if not has_whole_dump(samples) { return dump }
  dump.filter(section => lacks(samples, section))
}

// Returns what's still worth having when there's no room for all that's lacking.
pub fn lacking_small(samples: [Sample], dump: [Section]) -> List<Section> {
  claim every section in result {
    dump.has(section) and every sample in samples { not sample.sections.has(section) }
  }

  claim result
    == dump.filter(section => section.size <= 1_048_576 and is_worth_having(samples, section))

  dump.filter(section => is_small(section) and lacks(samples, section))
}

pub fn has_whole_dump(samples: [Sample]) -> Bool { samples.any(sample => sample.is_whole) }

fn is_small(section: Section) -> Bool { section.size <= max_small_size }

fn lacks(samples: [Sample], section: Section) -> Bool {
  claim result == is_worth_having(samples, section)

  if samples.any(sample => sample.sections.has(section)) { return false }
  copies = samples.count(sample => sample.sections.any(held => held.name == section.name))
  copies < if is_small(section) { small_copies } else { 1 }
}
