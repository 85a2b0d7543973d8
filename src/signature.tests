import sim
import ./crash_paths { assert_path, mac_path, throw_path }

fn functions_of(stack: [Text]) -> List<Text> { Signature.of_stack(stack).functions }

fn group_of(stack: [Text]) -> GroupId { Signature.of_stack(stack).group() }

test "what differs between builds is left out of a function's name" {
  frame = each("draw", " draw + 0x1F ", "app.exe!draw+0x1f", "draw.cold", "draw.isra.0.cold")
  expect functions_of([frame]) == ["draw"]
}

test "a name that only looks like those is kept whole" {
  frame = each("Point::operator+", "Point::operator!=", "save!", "text.partition", "mime.part.read")
  expect functions_of([frame]) == [frame]
}

test "a decimal offset, .lto_priv and clone notes are left out too" {
  (frame, name) = each(
    ("draw + 120", "draw"),
    ("draw+8", "draw"),
    ("app.exe!draw.lto_priv.0+0x1f", "draw"),
    ("draw.lto_priv.0.cold + 4", "draw"),
    ("draw(int) [clone .cold]", "draw(int)"),
    ("draw(int) [clone .isra.0] [clone .cold] + 12", "draw(int)"),
    ("Vec::operator+ + 16", "Vec::operator+"),
    ("Vec::operator++ + 16", "Vec::operator++"),
    ("Vec::operator!() + 4", "Vec::operator!()"),
    ("-[View draw:] + 44", "-[View draw:]"),
  )
  expect functions_of([frame]) == [name]
}

test "a suffix is left out whatever comes before it" {
  (frame, name) = each(
    ("draw.cold.isra.0", "draw"),
    ("text.partition.part.0", "text.partition"),
    ("save!.cold", "save!"),
    ("lib.part.1.so!draw.cold", "draw"),
  )
  expect functions_of([frame]) == [name]
}

test "any other ending is part of the name" {
  frame = each(
    "Vec::operator+(int)",
    "add<1 + 2>()",
    "draw[abi:cxx11]()",
    "draw + 1f",
    "draw - 8",
    "draw.lto_private",
    "draw.localalias",
    "draw [clone]",
    "draw [clone .cold] [inlined]",
    "draw [clone .avx2",
  )
  expect functions_of([frame]) == [frame]
}

test "only one offset is dropped, from a handler's frame too" {
  for name in ["draw", "abort"] {
    inner = "{name}{each(" + 1", "+0x1f")}"
    expect functions_of(["{inner}{each(" + 2", "+0x2f")}"]) == [inner]
  }
}

test "crash handlers, bare addresses and recursion don't split a group" {
  stack: List<Text> = ["libc.so!raise", "abort", "0x7ffe12", "walk", "visit", "walk", "", "main"]
  expect functions_of(stack) == ["walk", "visit", "main"]
}

test "a handler is told from its module and its parameters, whatever those have in them" {
  frame = each(
    "Helper (Re!abort",
    "db-operator!abort",
    "db-operator! abort",
    "raise(Flag<!true>)",
    "abort+0x1f (libc)",
  )
  expect functions_of([frame, "abort + 180 (abort.c:118)"]).is_empty()
  expect functions_of(["raise(1).dll!draw", "check(!abort())"]).size == 2
}

test "a '!' inside parentheses doesn't end a module's name" {
  expect functions_of(["check(!a)", "verify(!a)"]) == ["check(!a)", "verify(!a)"]
  expect functions_of(["app (x86)!check(!a)"]) == ["check(!a)"]
}

test "a parenthesis with no partner doesn't enclose a '!'" {
  module_name = each("Helper (Re", "app :)", "a) (b", "(a (!)")
  expect functions_of(["{module_name}!check(!a)", "{module_name}!abort()"]) == ["check(!a)"]
}

test "a '!' after 'operator' ends a module's name only if a word comes next" {
  (frame, name) = each(
    ("operator!main", "main"),
    ("my_operator!main", "main"),
    ("db-operator!operator!=(A, A)", "operator!=(A, A)"),
    ("app!Point::operator!=(Point)", "Point::operator!=(Point)"),
    ("Point::operator!=(Point)", "Point::operator!=(Point)"),
    ("Flag::operator!()", "Flag::operator!()"),
    ("Flag::operator!", "Flag::operator!"),
  )
  expect functions_of([frame]) == [name]
}

test "only the five innermost functions matter" {
  expect group_of(["a", "b", "c", "d", "e", "f"]) == group_of(["a", "b", "c", "d", "e", "g"])
  expect group_of(["a", "b", "c", "d", "e"]) != group_of(["a", "b", "c", "d", "g"])
}

test "different functions, or another order, make another group" {
  expect group_of(["a", "b"]) != group_of(["b", "a"])
  expect group_of(["a", "b"]) != group_of(["ab"])
}

test "crashes with no usable frame share a group" {
  expect group_of([]) == group_of(["0x10", "abort"])
}

test "any stack has a small signature" (stack: List<Text>) {
  functions = functions_of(stack)
  expect functions.size <= 5 and functions.all(name => 1 <= name.size <= 256)
}

// ## Random stacks
// The handlers here come from the paths and from PROTOCOL.md, and not from the code's own list.

const other_handlers: List<Text> = [
  "_sigtramp",
  "RaiseException",
  "KiUserExceptionDispatcher",
  "_CxxThrowException",
]

const handler_frames: List<Text> = assert_path + throw_path + mac_path + other_handlers

fn any_handler() -> Text { sim.one_of(handler_frames).cut('(').0.trim_prefix("__GI_") }

fn up_to(most: Size, draw: fn() -> Text) -> Text {
  List.filled_by(Sim.below(most + 1), _ => draw()).join("")
}

fn any_suffix() -> Text {
  marker = sim.one_of([".cold", ".constprop", ".isra", ".llvm", ".lto_priv", ".part"])
  "{marker}{sim.one_of(["", ".0", ".8812"])}"
}

fn any_clone_note() -> Text {
  suffix = sim.one_of([any_suffix(), ".avx2", ".localalias.3", "+1", "(", "a)!b"])
  "{sim.one_of(["", " ", "  "])}[clone {suffix}]"
}

fn any_offset() -> Text {
  "{sim.one_of(["+", " + ", " +", "+  "])}{sim.one_of(["0xd3", "0x1F ", "0", "120", "8 "])}"
}

// Any of the endings that PROTOCOL.md lists, in any number and order that it allows.
fn any_ending() -> Text {
  up_to(3, any_suffix) + up_to(2, any_clone_note) + up_to(1, any_offset)
}

// Matching parentheses, with '!' and more of them anywhere inside.
fn any_parentheses(depth: Size = 2) -> Text {
  inside = up_to(3, () => {
    if depth > 0 and Sim.below(3) == 0 {
      any_parentheses(depth - 1)
    } else {
      sim.one_of(["!", "a"])
    }
  })

  "({inside})"
}

fn any_frame_of(name: Str) -> Text {
  module_name = sim.one_of([
    "",
    "libstdc++.so.6!",
    "/opt/app (x86)/app!",
    "abort!",
    "raise(1).dll!",
    "app {any_parentheses()}!",
  ])
  "{module_name}{name}{any_ending()}"
}

fn any_handler_frame() -> Text {
  prefix = sim.one_of(["", "__GI_"])
  long_list = "({"int, ".repeat(60)}int)"
  parameters = sim.one_of([
    "",
    "()",
    " (sig=6)",
    ".cold(int)",
    "(void (*)())",
    "() [clone .cold]",
    "(Flag<!true>)",
    any_parentheses(),
    long_list,
  ])
  any_frame_of("{prefix}{any_handler()}{parameters}")
}

// Most of these are close to a handler's name.
fn any_ordinary_function() -> Text {
  pattern = sim.one_of([
    "draw(int)",
    "draw(float)",
    "__GI_memcpy",
    "(anonymous namespace)::#()",
    "#_transfer",
    "#.now",
    "my_#",
    "Job::#()",
    "call(#)",
    "call(!#)",
    "check{any_parentheses()}",
    "Flag<{any_parentheses()}>::operator!()",
    "__GI___GI_#",
    "x__GI_#",
  ])
  pattern.replace("#", any_handler())
}

test "a stack's functions are its ordinary ones as they're spelled, whatever handlers are among them" {
  simulate(() => {
    for _ in 0..20 {
      var stack = List<Text>(), ordinary = List<Text>()
      for _ in 0..Sim.below(40) {
        if Sim.below(5) > 0 {
          stack.push(any_handler_frame())
        } else {
          name = any_ordinary_function()
          stack.push(any_frame_of(name))
          ordinary.push_unique(name)
        }
      }

      expect functions_of(stack) == ordinary.first_items(5)
      expect group_of(stack) == group_of(ordinary)
    }
  })
}

// A jumble of all that has a meaning in a frame. It doesn't end with an offset, a note or a space.
fn any_odd_frame() -> Text {
  last_parts: List<Text> = ["draw", "abort", "operator", "!", "(", ")", "+", ".part", ".partition"]
  other_parts: List<Text> = [" ", ".", "1", "0x1f", "[clone ", "]", ".isra.0", "__GI_"]
  up_to(4, () => sim.one_of(last_parts + other_parts)) + sim.one_of(last_parts)
}

test "a frame's offset and suffixes never change its group, however odd the rest of it is" {
  simulate(() => {
    for _ in 0..500 {
      frame = any_odd_frame()
      expect functions_of([frame + any_ending()]) == functions_of([frame])
    }
  })
}

test "a module makes no difference, unless it ends in 'operator' and no word follows its '!'" {
  starts = List.filled_by(95, i => "{Char(u8(32 + i))}") + ["é"]
  word_starts = "abcdefghijklmnopqrstuvwxyzABCDEFGHIJKLMNOPQRSTUVWXYZ0123456789_"
  simulate(() => {
    for start in starts {
      parts: List<Text> = ["operator", "Operator", "db-", "A::", ".so", ".part", " ", "s", "0x1f"]
      module_name = up_to(3, () => sim.one_of(parts)) + sim.one_of(["operator", "operators", "db"])
      name = start + sim.one_of(["x1f", "draw", "draw(!a)", "::operator!=(A)", "operator!main"])
      frame = "{module_name}!{name}"
      expect functions_of([frame + any_ending()])
        == if module_name.ends_with("operator") and not word_starts.contains(start) {
          [frame.trim()]
        } else {
          functions_of(["app!{name}"])
        }
    }
  })
}
