import /test/support/wire { report_line, unsent_section }

type Command =
  | report
  | piece
  | auth
  | groups
  | builds
  | samples
  | fetch
  | delete
  | allow
  | fixed
  | reopen
  | top

test "any line is parsed or rejected" (command: Command, words: List<Text>) {
  _ = parse("{command.name.upper_ascii()} {words.join(" ")}") catch reason {
    expect reason is :bad
    return
  }
}

fn report_of(sections: [(Str, Int)]) -> Text {
  report_line(0, [], sections.map(((name, size)) => unsent_section(name, size)))
}

test "a section table has its limits" {
  expect parse(report_of([("heap", 1 << 40)])) is :report(_)
  bad_section = each(("heap", (1 << 40) + 1), ("heap", -1), ("", 1), ("two words", 1))
  expect parse(report_of([bad_section])) fails :bad

  names = List.filled_by(257, i => "s{i}")
  expect parse(report_of(names[..256].map(name => (name[..], 1)))) is :report(_)
  expect parse(report_of(names.map(name => (name[..], 1)))) fails :bad
}

test "a filter is an object of known fields and states" {
  filter = each(
    "",
    "2.0",
    "[]",
    "null",
    `{"version":"2.0"`,
    `{} {}`,
    `{"state":"new"}`,
    `{"state":"Open"}`,
    `{"release":"2.0"}`,
    `{"version":2}`,
    `{"version":null}`,
    `{"version":"1","version":"2"}`,
    `{"cursor":"soon"}`,
    `{"cursor":"99999999999999999999-a"}`,
  )
  expect parse("TOP {filter}".trim()) fails :bad
}
