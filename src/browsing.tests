import json
import server/scenarios {
  close, count_files_containing, kill, start, wait, write_bytes, write_file,
}
import ./client {
  ask, body_of, Caller, fetch, finished_samples, samples_of, send, token, with_server,
}

with scenarios

test "groups are listed with the most crashes first, and a group's count is split by build" {
  with_server(() => {
    _ = Caller { number: 1, stack: ["save"] }.report()
    _ = Caller { number: 2, stack: ["app!draw+0x10"] }.report()
    _ = Caller { number: 3, stack: ["app!draw+0x24"], version: "2.0" }.report()
    _ = Caller { number: 4, stack: ["abort", "draw"], version: "2.0" }.report()

    groups = body_of<Listing<GroupLine>>(ask("GROUPS")).items
    expect groups.map(line => "{line.functions[0]} {line.tally.value.crashes}")
      == ["draw 3", "save 1"]

    builds = body_of<Listing<BuildLine>>(ask("BUILDS {groups[0].group}")).items
    expect builds.map(line => "{line.version} {line.platform} {line.tally.value.crashes}")
      == ["1.0 linux 1", "2.0 linux 2"]

    expect ask("BUILDS 0123") == "ERR missing"
  })
}

test "a long list comes in pages" {
  with_server(() => {
    for number in 0..101 {
      _ = send("all", Caller { number, stack: ["f{number}"] }.report_line())
    }

    first = body_of<Listing<GroupLine>>(ask("GROUPS"))
    second = body_of<Listing<GroupLine>>(ask("GROUPS {first.next else ""}"))
    expect first.items.size == 100 and second.next is none
    expect Set.of((first.items + second.items).map(line => line.group)).size == 101
  })
}

fn report_without_dump(number: Int, function: Str, version: Str = "1.0") {
  _ = Caller { number, version, stack: [function] }.without_dump().verdict()
}

// Reports crashes of this many groups, and of as many versions in the first, which it returns.
fn report_long_lists(size: Int) -> GroupId {
  for number in 0..size {
    report_without_dump(number, "f{number}", "1.{number}")
    if number > 0 { report_without_dump(size + number, "f0", "1.{number}") }
  }

  Caller { number: 0, stack: ["f0"] }.group()
}

// `list` is "GROUPS", "BUILDS group" or "TOP".
fn ask_for_page(list: Str, cursor: Str?) -> Text {
  text = cursor else return ask(if list == "TOP" { "TOP \{}" } else { list })
  ask("{list} {if list == "TOP" { json.object().put("cursor", text).finish() } else { text }}")
}

// What tells a line of any of those lists from the others.
data LineKey is Json { group: Text? = none, version: Text? = none }

fn page_of(list: Str, cursor: Str? = none) -> Listing<LineKey> {
  body_of<Listing<LineKey>>(ask_for_page(list, cursor))
}

fn Listing.cursor(self) -> Text { @next else panic("there should be another page") }

test "a malformed cursor is refused, and a good one outlasts a restart and more crashes" {
  with_server(() => {
    builds = "BUILDS {report_long_lists(250)}"
    for (list, cursor) in [("GROUPS", "x"), (builds[..], "zz"), ("TOP", "5-"), ("TOP", "1-zz")] {
      expect ask_for_page(list, cursor) == "ERR bad"
    }

    for list in ["GROUPS", "TOP", builds[..]] {
      first = page_of(list)
      cursor = first.cursor()
      expect ask_for_page(list, cursor[..cursor.size - 3]) == "ERR bad"

      kill()
      start([])
      second = page_of(list, cursor)
      third = page_of(list, second.cursor())
      lines = first.items + second.items + third.items
      expect third.next is none and lines.size == 250 and Set.of(lines).size == 250
    }

    // The group that a cursor names moves to the top of the list.
    (first, ranked) = (body_of<Listing<GroupLine>>(ask("GROUPS")), page_of("TOP"))
    rest = page_of("GROUPS", first.cursor()).items
    for number in 1_000..1_251 { report_without_dump(number, first.items[99].functions[0]) }
    expect page_of("GROUPS", first.cursor()).items == rest
    expect page_of("TOP", ranked.cursor()).items == rest
  })
}

// Each way to cut a cursor short at either end, or to drop, add or spoil one character.
fn damaged_forms(cursor: Str) -> List<Text> {
  var forms: List<Text> = ["{cursor}0", "{cursor}-", "{cursor}{cursor}"]
  for at in 0..cursor.size {
    (head, tail) = (cursor[..at], cursor[at + 1..])
    forms.extend([head, tail, head + tail, "{head}F{tail}", "{head}g{tail}", "{head}é{tail}"])
  }

  forms.filter(form => form != cursor and not form.is_empty())
}

test "no list gives a page for a cursor that's damaged, or that another list gave" {
  with_server(() => {
    expect ask("GROUPS x") == "ERR bad"

    lists: List<Text> = ["GROUPS", "TOP", "BUILDS {report_long_lists(101)}"]
    one_build = "BUILDS {Caller { number: 0, stack: ["f1"] }.group()}"
    for list in lists {
      cursor = page_of(list).cursor()
      expect page_of(list, cursor).items.size == 1
      for form in damaged_forms(cursor) { expect ask_for_page(list, form) == "ERR bad" }
      for other in lists + [one_build] {
        if other != list { expect ask_for_page(other, cursor) == "ERR bad" }
      }
    }
  })
}

test "without a developer's token, a caller sees nothing and is disconnected" {
  with_server(() => {
    crash = Caller { number: 1 }
    _ = crash.upload()
    group = crash.group()
    sample = finished_samples(group)[0]
    for line in [
      "AUTH wrong",
      "AUTH",
      "GROUPS",
      "BUILDS {group}",
      "SAMPLES {group}",
      "FETCH {group} {sample} heap 0",
      "DELETE {group} {sample}",
      "ALLOW {group} 1",
      "FIXED {group} 2.0",
      "REOPEN {group}",
      "TOP \{}",
    ] {
      reply = write_bytes(line, "{line}\nGROUPS\n", 1s)
      expect reply.bytes() == "ERR denied\n" and reply.is_closed()
    }
  })
}

test "only a whole token signs in, and a wrong one ends a developer's connection too" {
  with_server(() => {
    for wrong in [
      "",
      "ann",
      "ann:{token}",
      token[..31],
      token[1..],
      "{token}0",
      token.upper_ascii(),
      "{token} {token}",
    ] {
      client.sign_in("ann")
      for connection in ["stranger", "ann"] {
        reply = write_bytes(connection, "AUTH {wrong}\nGROUPS\n", 1s)
        expect reply.bytes() == "ERR denied\n" and reply.is_closed()
        close(connection)
      }
    }
  })
}

test "signing in is for one connection, and uploading a dump gives no right to see it" {
  with_server(() => {
    caller = Caller { number: 1 }
    _ = caller.upload()
    sample = finished_samples(caller.group())[0]
    fetch_line = "FETCH {caller.group()} {sample} heap 0"

    client.sign_in("ann")
    expect send("stranger", fetch_line) == "ERR denied"
    reply = write_bytes("uploader", "{caller.report_line()}\n{fetch_line}\n", 1s)
    expect reply.bytes().ends_with("}\nERR denied\n") and reply.is_closed()

    expect send("ann", "GROUPS").contains(`"crashes":1`)
    expect send("ann", "GROUPS") == "ERR denied"  // That was a new connection.
  })
}

test "a group's representative is its newest build's complete dump, which comes back as it was sent" {
  with_server(() => {
    newest = Caller { number: 2, version: "2.0", heap_size: (1 << 20) + 7 }
    group = newest.group()
    expect Caller { number: 1 }.upload() == :everything
    expect newest.upload() == :everything
    expect Caller { ..newest, number: 3 }.upload() == :sections
    expect Caller { number: 4, version: "3.0" }.verdict().want == :everything

    listing = samples_of(group)
    expect listing.allowance == 8 and listing.promised == 1
    expect listing.finished.map(line => line.is_complete) == [true, true, false]

    (whole, partial) = (listing.finished[1].sample, listing.finished[2].sample)
    expect body_of<Listing<GroupLine>>(ask("GROUPS")).items[0].representative == whole
    for name in ["threads", "heap"] { expect fetch(group, whole, name) == newest.bytes_of(name) }
    expect fetch(group, whole, "heap", 1 << 20) == newest.bytes_of("heap")[1 << 20..]
    expect fetch(group, whole, "threads", 20).is_empty()

    expect ask("FETCH {group} {whole} threads 21") == "ERR bad"
    expect ask("FETCH {group} {partial} heap 0") == "ERR missing"
    expect ask("FETCH {group} ../store heap 0") == "ERR missing"
  })
}

test "a download from a file that was cut short breaks off, and isn't padded" {
  with_server(() => {
    caller = Caller { number: 1 }
    _ = caller.upload()
    sample = finished_samples(caller.group())[0]
    write_file("data/dumps/{sample}", "short")

    client.sign_in("ann")
    reply = write_bytes("ann", "FETCH {caller.group()} {sample} heap 0\n", 1s)
    expect reply.bytes() == "OK \{\"size\":30}\n" and reply.is_closed()
  })
}

test "a developer can free a fixed bug's space and stop its uploads, and its count goes on" {
  with_server(settings: ["--space-mib", "1"], () => {
    (fixed, other) = (Caller { number: 1 }, Caller { number: 2, stack: ["save"] })
    group = fixed.group()
    expect fixed.upload() == :everything and other.upload() == :nothing
    expect ask("ALLOW {group} 0") == "ERR taken"

    sample = finished_samples(group)[0]
    expect ask("DELETE {group} {sample}") == "OK \{}"
    expect ask("DELETE {group} {sample}") == "ERR missing"
    expect ask("ALLOW {group} 0") == "OK \{}"
    wait(5s)
    expect count_files_containing("<threads of 1>") == 0

    expect Caller { number: 3 }.upload() == :nothing and other.upload() == :everything
    expect ask("BUILDS {group}").contains(`"crashes":2`)

    expect ask("ALLOW {group} 33") == "ERR bad" and ask("ALLOW 0123 1") == "ERR missing"
  })
}
