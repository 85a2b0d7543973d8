fn functions_of(stack: [Text]) -> List<Text> { Signature.of_stack(stack).functions }

fn group_of(stack: [Text]) -> GroupId { Signature.of_stack(stack).group() }

test "what differs between builds is left out of a function's name" {
  frame = each("draw", " draw + 0x1F ", "app.exe!draw+0x1f", "draw.cold", "draw.isra.0.cold")
  expect functions_of([frame]) == ["draw"]
}

test "a name that only looks like those is kept whole" {
  frame = each("Point::operator+", "Point::operator!=", "save!", "text.partition", "mime.part.read")
  expect functions_of([frame]) == [frame]
}

test "crash handlers, bare addresses and recursion don't split a group" {
  stack: List<Text> = ["libc.so!raise", "abort", "0x7ffe12", "walk", "visit", "walk", "", "main"]
  expect functions_of(stack) == ["walk", "visit", "main"]
}

test "only the five innermost functions matter" {
  expect group_of(["a", "b", "c", "d", "e", "f"]) == group_of(["a", "b", "c", "d", "e", "g"])
  expect group_of(["a", "b", "c", "d", "e"]) != group_of(["a", "b", "c", "d", "g"])
}

test "different functions, or another order, make another group" {
  expect group_of(["a", "b"]) != group_of(["b", "a"])
  expect group_of(["a", "b"]) != group_of(["ab"])
}

test "crashes with no usable frame share a group" {
  expect group_of([]) == group_of(["0x10", "abort"])
}

test "any stack has a small signature" (stack: List<Text>) {
  functions = functions_of(stack)
  expect functions.size <= 5 and functions.all(name => 1 <= name.size <= 256)
}
