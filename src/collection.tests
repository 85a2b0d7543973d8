import ./fixtures { sample }

test "finished and promised samples both take a place, and an abandoned one frees it" {
  var collection = Collection(2, none)
  expect collection.promise(sample("a")) and collection.promise(sample("b"))
  expect not collection.promise(sample("c"))

  collection.finish(SampleId("a"))
  expect not collection.promise(sample("c"))

  expect collection.abandon(SampleId("b")) == sample("b")
  expect collection.promise(sample("c"))
  expect collection.finished == [sample("a")] and collection.promised == [sample("c")]
}

fn with_finished(samples: [Sample]) -> Collection {
  var collection = Collection(8, none)
  for sample in samples {
    expect collection.promise(sample)
    collection.finish(sample.id)
  }

  collection
}

// Makes all the room that it can, and returns the ids that went, in order.
fn Collection.remove_all_spares(edit self, age: Duration) -> Text {
  var removed = ""
  while @remove_spare(MinStay.applies(Moment.epoch() + age)) is some(spare) {
    removed.add("{spare.id}")
  }

  removed
}

test "partial samples go first, then a build's older dumps, and after a day all but the first" {
  var collection = with_finished([
    sample("a", "1.0"),
    sample("b", "2.0"),
    sample("c", "2.0"),
    sample("d", "3.0"),
    sample("e", "3.0", is_whole: false),
  ])
  expect collection.remove_all_spares(24h - 1ms) == "eb"
  expect collection.remove_all_spares(24h) == "cd"
  expect collection.remove_all_spares(100_000h) == ""
  expect collection.representative() == SampleId("a")
}

test "the sample that's kept is the first complete one to finish, whenever it was promised" {
  var collection = with_finished([sample("p", is_whole: false)])
  for id in ["a", "b", "c"] { expect collection.promise(sample(id)) }
  for id in ["b", "c", "a"] { collection.finish(SampleId(id)) }
  expect collection.remove_all_spares(each(0s, 100_000h)) == "pca"
}

test "a promised dump doesn't stand in for the only complete one" {
  var collection = with_finished([sample("a")])
  expect collection.promise(sample("b"))
  expect collection.remove_all_spares(100_000h) == ""
}

test "a newer dump with fewer kinds of section goes before the older one of its build" {
  heap = Section { name: "heap", size: 1, sha256: 0.hex(64) }
  earlier: List<Sample> = if each(true, false) { [sample("first", "0.9")] } else { [] }
  var collection = with_finished(earlier + [sample("a", sections: [heap]), sample("b")])
  expect collection.remove_all_spares(0s) == "b"
}

test "stale samples go first, in the order that they finished, but not the first complete one" {
  var collection = with_finished([
    sample("a", "3.0", is_whole: false),
    sample("b", "1.0", is_whole: false),
    sample("c", each("1.0", "3.0")),
    sample("d", "1.9"),
    sample("e", "nightly"),
    sample("f", "1.1", is_whole: false),
    sample("g", "2.0"),
    sample("h", "1.0"),
  ])
  collection.set_fixed_in("2.0")
  expect collection.remove_all_spares(each(0s, -100_000h)) == "bdfha"
  expect collection.remove_all_spares(24h) == "eg"
}

test "a stale promise isn't taken back" {
  var collection = with_finished([sample("a")])
  expect collection.promise(sample("b"))
  collection.set_fixed_in("2.0")
  expect collection.remove_all_spares(100_000h) == ""
}

fn sized(id: Str, size: summary.SectionSize, version: summary.Label = "1.0") -> Sample {
  sample(id, version, sections: [Section { name: "heap", size, sha256: 0.hex(64) }])
}

test "the representative has the most bytes of its build's complete samples, however few" {
  other_platform = Build { version: "1.0", platform: "mac" }
  var collection = with_finished([
    sized("other version", 99, "2.0"),
    Sample { ..sized("other platform", 99), build: other_platform },
    sized("earlier", 20),
    sized("later", 20),
    sized("smaller", 19),
    Sample { ..sized("partial", 99), is_whole: false },
    Sample { ..sized("newest partial", 99, "2.0"), is_whole: false },
  ])
  expect collection.promise(sized("promised", 99))
  expect collection.representative() == SampleId("later")
}

// Returns the ids that went, in order, or none if the allowance was refused.
fn Collection.lower_to(edit self, allowance: Allowance) -> Text? {
  removed = try @set_allowance(allowance)
  removed.map(sample => "{sample.id}").join("")
}

test "a lower allowance takes stale, partial, covered and then other samples, as far as it must" {
  var collection = with_finished([
    sample("a", "1.0"),
    Sample { ..sample("b", "2.0"), asked_at: Moment.epoch() + 100_000h },
    sample("c", "3.0"),
    sample("d", "3.0"),
    sample("e", "3.0", is_whole: false),
    sample("f", "1.0"),
  ])
  collection.set_fixed_in("2.0")
  count = each(0..=5)
  expect collection.lower_to(6 - count) == "fecbd"[..count]
  expect collection.allowance == 6 - count and collection.free_places() == 0
}

test "an allowance of 0 takes every sample, unless one is complete or promised" {
  var collection = with_finished([sample("a", is_whole: false), sample("b", is_whole: false)])
  expect collection.promise(sample("c"))
  if each(true, false) { collection.finish(SampleId("c")) }
  before = copy collection
  expect collection.lower_to(0) is none and collection == before

  if collection.delete(SampleId("c")) is none { _ = collection.abandon(SampleId("c")) }
  expect collection.lower_to(0) == "ab"
}
