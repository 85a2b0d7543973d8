// A REPORT as a client writes it, for both the scenes and the scripts. It doesn't use the server's
// types, so that it can say what those refuse, and so that a renamed field there fails a test.
import json { Json }

pub data Section is Json { name: Text, size: Int, sha256: Text }

// For a section whose bytes are never sent.
pub fn unsent_section(name: Str, size: Int) -> Section { Section { name, size, sha256: 0.hex(64) } }

data Summary is Json {
  crash: Text,
  version: Text,
  platform: Text,
  stack: List<Text>,
  sections: List<Section>?,
}

// The crash's id is its number. With no `sections`, the summary leaves that field out.
pub fn report_line(
  number: Int,
  stack: [Text],
  sections: List<Section>? = none,
  version: Str = "1.0",
  platform: Str = "linux",
) -> Text {
  "REPORT {json.encode(Summary { crash: number.hex(32), version, platform, stack, sections })}"
}
