// Records for the tests that need no server.
import ./collection { Sample, SampleId }
import ./summary { Build, Label, Section }

pub fn sample(
  id: Str,
  version: Label = "1.0",
  is_whole: Bool = true,
  sections: [Section] = [],
) -> Sample {
  Sample {
    id: SampleId(id),
    crash: 0.hex(32),
    build: Build { version, platform: "linux" },
    sections,
    is_whole,
    asked_at: Moment.epoch(),
  }
}
