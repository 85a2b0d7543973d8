// Decides which sections of a dump to ask for, from the samples that its group has of the same
// build. Promised samples count too, or every caller would be asked until the first one finished.
import ./collection { Sample }
import ./summary { Section }

// A small section, such as the threads' stacks, is cheap enough to keep from several crashes.
const max_small_size = 1 << 20
const small_copies = 3

// NOTES.md's rule for one section. It has its own numbers, so that a slip in the code's would show.
spec fn is_worth_having(samples: [Sample], section: Section) -> Bool {
  not is_held(samples, section)
    and if section.size <= 1_048_576 {
      not has_three_different(samples, section.name)
    } else {
      every other: Section {
        if is_held(samples, other) { other.name != section.name }
      }
    }
}

spec fn is_held(samples: [Sample], section: Section) -> Bool {
  any sample in samples { sample.sections.has(section) }
}

spec fn has_three_different(samples: [Sample], name: Str) -> Bool {
  any a: Section, b: Section, c: Section {
    a != b
      and b != c
      and a != c
      and a.name == name
      and b.name == name
      and c.name == name
      and is_held(samples, a)
      and is_held(samples, b)
      and is_held(samples, c)
  }
}

// **Identical copies.** What's wanted doesn't depend on how many of the samples have each section.
pub proof fn copies_make_no_difference(few: [Sample], many: [Sample], section: Section) {
  require every held: Section { is_held(few, held) == is_held(many, held) }
  claim lacks(few, section) == lacks(many, section)
}

// Returns the sections that the build's samples still lack. Until there's a whole dump, that's all
// of them, since sections of different crashes don't add up to one that a debugger can open.
pub fn lacking(samples: [Sample], dump: [Section]) -> List<Section> {
  claim if not samples.any(sample => sample.is_whole) { result == dump }
  claim every section in result { dump.has(section) }

  // **No repeats.** Once there's a whole dump, nobody is asked for a section that's here already.
  claim if samples.any(sample => sample.is_whole) {
    every section in result {
      every sample in samples { not sample.sections.has(section) }
    }
  }

  // **Nothing is missed.** It asks for just the sections that are worth having, in the dump's
  // order.
  claim if samples.any(sample => sample.is_whole) {
    result == dump.filter(section => is_worth_having(samples, section))
  }

  if not has_whole_dump(samples) { return dump }
  dump.filter(section => lacks(samples, section))
}

// Returns what's still worth having when there's no room for all that's lacking.
pub fn lacking_small(samples: [Sample], dump: [Section]) -> List<Section> {
  claim result
    == dump.filter(section => section.size <= 1_048_576 and is_worth_having(samples, section))

  dump.filter(section => is_small(section) and lacks(samples, section))
}

pub fn has_whole_dump(samples: [Sample]) -> Bool { samples.any(sample => sample.is_whole) }

fn is_small(section: Section) -> Bool { section.size <= max_small_size }

fn lacks(samples: [Sample], section: Section) -> Bool {
  claim result == is_worth_having(samples, section)

  if samples.any(sample => sample.sections.has(section)) { return false }
  different_copies(samples, section.name).size < if is_small(section) { small_copies } else { 1 }
}

fn different_copies(samples: [Sample], name: Str) -> List<Section> {
  claim every held: Section {
    result.has(held) == (held.name == name and is_held(samples, held))
  }

  claim every later in 0..result.size { not result[..later].has(result[later]) }

  var copies = List<Section>()
  for sample in samples {
    for held in sample.sections {
      if held.name == name { copies.push_unique(held) }
    }
  }

  copies
}
