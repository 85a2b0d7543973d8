import server/scenarios { write_bytes }
import ./client { ask, body_of, Caller, send, with_server }

with scenarios

test "groups are listed with the most crashes first, and a group's count is split by build" {
  with_server(() => {
    _ = Caller { number: 1, stack: ["save"] }.report()
    _ = Caller { number: 2, stack: ["app!draw+0x10"] }.report()
    _ = Caller { number: 3, stack: ["app!draw+0x24"], version: "2.0" }.report()
    _ = Caller { number: 4, stack: ["abort", "draw"], version: "2.0" }.report()

    groups = body_of<Listing<GroupLine>>(ask("GROUPS")).items
    expect groups.map(line => "{line.functions[0]} {line.tally.value.crashes}")
      == ["draw 3", "save 1"]

    builds = body_of<Listing<BuildLine>>(ask("BUILDS {groups[0].group}")).items
    expect builds.map(line => "{line.version} {line.platform} {line.tally.value.crashes}")
      == ["1.0 linux 1", "2.0 linux 2"]

    expect ask("BUILDS 0123") == "ERR missing"
  })
}

test "a long list comes in pages" {
  with_server(() => {
    for number in 0..101 {
      _ = send("all", Caller { number, stack: ["f{number}"] }.report_line())
    }

    first = body_of<Listing<GroupLine>>(ask("GROUPS"))
    second = body_of<Listing<GroupLine>>(ask("GROUPS {first.next else ""}"))
    expect first.items.size == 100 and second.next is none
    expect Set.of((first.items + second.items).map(line => line.group)).size == 101
  })
}

test "without a developer's token, a caller sees nothing and is disconnected" {
  with_server(() => {
    crash = Caller { number: 1 }
    _ = crash.report()
    group = crash.group()
    for line in ["AUTH wrong", "AUTH", "GROUPS", "BUILDS {group}"] {
      reply = write_bytes(line, "{line}\nGROUPS\n", 1s)
      expect reply.bytes() == "ERR denied\n" and reply.is_closed()
    }
  })
}
