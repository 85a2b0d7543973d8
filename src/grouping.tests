// Scenes about which group a crash joins.
import server/scenarios
import ./client { Caller, listed_groups, with_server }
import ./crash_paths { abort_path, assert_path, mac_path, throw_path }
import ./reporting { Verdict }
import ./signature { GroupId }

with scenarios

fn verdict_for(number: Int, stack: [Text]) -> Verdict {
  Caller { number, version: "2.0", stack, threads_size: 0, heap_size: 2 << 20 }.verdict()
}

fn expect_listed(group: GroupId, functions: [Text], crashes: Int) {
  line = listed_groups().first_where(each => each.group == group) else panic("it isn't listed")
  expect line.functions == functions and line.tally.value.crashes == crashes
}

test "each bug has its own group and its own dump, however the program died" {
  with_server(() => {
    parsing: List<Text> = ["parse_config", "load", "main"]
    drawing: List<Text> = ["draw_glyph", "paint", "main"]
    (first, second) = (verdict_for(1, abort_path + parsing), verdict_for(2, abort_path + drawing))
    expect first.group != second.group and first.want == :everything and second.want == :everything
    expect_listed(first.group, parsing, 1)
    expect_listed(second.group, drawing, 1)

    for index, path in [assert_path, throw_path, mac_path] {
      verdict = verdict_for(3 + index, path + parsing)
      expect verdict.group == first.group and verdict.want == :nothing
    }

    expect_listed(first.group, parsing, 4)

    scattered: List<Text> = [
      "libc.so.6!__GI_abort.cold+0xd3",
      "libstdc++.so.6!std::terminate()+0x17",
      "draw_glyph",
      "__GI_raise(int)",
      "paint",
      "main",
    ]
    expect verdict_for(6, scattered).group == second.group
    expect_listed(second.group, drawing, 2)

    alike: List<Text> = [
      "abort_transfer", "Job::abort()", "raise_window(int)", "__GI_memcpy", "main",
    ]
    expect_listed(verdict_for(7, alike).group, alike, 1)

    for index, overload in ["draw(int)", "draw(float)"] {
      expect_listed(verdict_for(8 + index, [overload, "main"]).group, [overload, "main"], 1)
    }

    nameless = verdict_for(10, assert_path).group
    expect verdict_for(11, []).group == nameless
    expect_listed(nameless, [], 2)
    expect listed_groups().size == 6
  })
}

test "two uncaught exceptions in macOS reports make two groups" {
  with_server(() => {
    handlers: List<Text> = [
      "__pthread_kill + 8",
      "pthread_kill + 288",
      "abort + 180",
      "abort_message + 132",
      "demangling_terminate_handler() + 320",
      "_objc_terminate() + 160",
      "std::__terminate(void (*)()) + 16",
      "__cxa_throw + 140",
    ]
    for number, name in ["parse_config", "draw_glyph"] {
      verdict = verdict_for(number, handlers + ["{name} + 52", "main + 40"])
      expect_listed(verdict.group, [name, "main"], 1)
    }

    expect listed_groups().size == 2
  })
}

test "a bug in a module whose name ends in 'operator' has one group, whatever its addresses" {
  with_server(() => {
    wanted = List.filled_by(20, number => {
      frames: List<Text> = ["0x7f00{number.hex(4)}", "reconcile", "main"]
      stack = frames.map(frame => "db-operator!{frame}")
      Caller { number, stack }.with_large_dump().upload()
    })

    expect wanted[..3] == [:everything, :sections, :sections]
    expect wanted[3..].all(want => want == :nothing)
    expect_listed(verdict_for(20, ["reconcile", "main"]).group, ["reconcile", "main"], 21)
    expect listed_groups().size == 1
  })
}

test "a name is cut to 256 bytes, between two characters" {
  with_server(() => {
    (longest, shorter) = ("x".repeat(256), "x".repeat(255))
    expect_listed(verdict_for(1, ["{longest}a", "{longest}b"]).group, [longest], 1)
    expect_listed(verdict_for(2, ["{shorter}é"]).group, [shorter], 1)
  })
}

test "a frame with only a module and an offset is named for its module" {
  with_server(() => {
    verdict = verdict_for(1, ["app.exe+0x1a2b", "app.exe+0x77f0", "kernel32.dll+0x17034"])
    expect_listed(verdict.group, ["app.exe", "kernel32.dll"], 1)
  })
}

test "glibc's and gdb's frames keep their addresses" {
  with_server(() => {
    stack: List<Text> = ["./app(draw+0x1f) [0x55d0c0a4]", "0x00007f12 in draw ()"]
    expect_listed(verdict_for(1, stack).group, stack, 1)
  })
}

test "a module that ends in 'operator' can stay in a name, but never hides a handler" {
  with_server(() => {
    anonymous: List<Text> = ["db-operator!(anonymous namespace)::run"]
    expect_listed(verdict_for(1, anonymous).group, anonymous, 1)

    verdict = verdict_for(2, ["db-operator!~View()", "db-operator! abort", "abort!"])
    expect_listed(verdict.group, ["db-operator!~View()", "abort!"], 1)
  })
}
