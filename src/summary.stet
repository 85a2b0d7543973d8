// What a caller says about a crash before it uploads anything. Each bound is part of a type, so
// it's checked once, as the summary is read.
import json { Json }
import sha256

// The caller makes one at random for each crash, and sends the same one at every try.
pub type CrashId = Text where it.size == 32 and is_hex(it)

pub type Label = Text where 1 <= it.size <= 64

// Samples are collected for each version and platform, which together are called a build.
pub data Build is Ordered { version: Label, platform: Label }

pub type SectionName = Text where 1 <= it.size <= 64 and it.bytes.all(c => c is '!'..='~')
pub type SectionSize = Int where 0 <= it <= 1 << 40
pub type Sha256 = Text where it.size == 64 and is_hex(it)

pub data Section is Json { name: SectionName, size: SectionSize, sha256: Sha256 }

pub type SectionTable = List<Section> where it.size <= 256 and has_distinct_names(it)

pub data Summary is Json {
  crash: CrashId,
  version: Label,
  platform: Label,
  stack: List<Text>,  // The active functions, innermost first.
  sections: SectionTable = [],
}

fn is_hex(text: Str) -> Bool { text.bytes.all(c => c is '0'..='9' | 'a'..='f') }

fn has_distinct_names(sections: [Section]) -> Bool {
  Set.of(sections.map(section => copy section.name)).size == sections.size
}

// Returns the sections that have anything to upload.
pub fn Summary.dump(self) -> List<Section> { @sections.filter(section => section.size > 0) }

pub fn Summary.build(self) -> Build { Build { version: @version, platform: @platform } }

// Two reports with the same id and the same fingerprint are one crash.
pub fn Summary.fingerprint(self) -> [u8; 32] { sha256.sha256(json.encode(self)) }
