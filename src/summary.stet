// What a caller says about a crash before it uploads anything. Each bound is part of a type, so
// it's checked once, as the summary is read.
import json { Json }
import sha256

// The caller makes one at random for each crash, and sends the same one at every try.
pub type CrashId = Text where it.size == 32 and is_hex(it)

pub type Label = Text where 1 <= it.size <= 64

// Samples are collected for each version and platform, which together are called a build.
pub data Build is Ordered { version: Label, platform: Label }

pub data Summary is Json {
  crash: CrashId,
  version: Label,
  platform: Label,
  stack: List<Text>,  // The active functions, innermost first.
}

fn is_hex(text: Str) -> Bool { text.bytes.all(c => c is '0'..='9' | 'a'..='f') }

pub fn Summary.build(self) -> Build { Build { version: @version, platform: @platform } }

// Two reports with the same id and the same fingerprint are one crash.
pub fn Summary.fingerprint(self) -> [u8; 32] { sha256.sha256(json.encode(self)) }
