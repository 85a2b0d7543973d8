fn sample(id: Str, version: summary.Label = "1.0", is_whole: Bool = true) -> Sample {
  Sample {
    id: SampleId(id),
    crash: 0.hex(32),
    build: Build { version, platform: "linux" },
    sections: [],
    is_whole,
    asked_at: Moment.epoch(),
  }
}

test "finished and promised samples both take a place, and an abandoned one frees it" {
  var collection = Collection(2)
  expect collection.promise(sample("a")) and collection.promise(sample("b"))
  expect not collection.promise(sample("c"))

  collection.finish(SampleId("a"))
  expect not collection.promise(sample("c"))

  expect collection.abandon(SampleId("b")) == sample("b")
  expect collection.promise(sample("c"))
  expect collection.finished == [sample("a")] and collection.promised == [sample("c")]
}
