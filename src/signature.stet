// Decides which crashes are similar. Their stacks have the same innermost functions, once the
// details that differ between runs and builds are left out.
import codec
import json
import sha256

const max_functions = 5
const max_name_size = 256

// These run after the fault, so they say nothing about where it was. README.md lists them too.
const crash_handlers: List<Text> = [
  "abort",
  "raise",
  "pthread_kill",
  "__pthread_kill",
  "__pthread_kill_implementation",
  "__pthread_kill_internal",
  "__assert_fail",
  "__assert_fail_base",
  "__cxa_throw",
  "_sigtramp",
  "std::terminate",
  "std::__terminate",
  "__cxxabiv1::__terminate",
  "__cxxabiv1::failed_throw",
  "__gnu_cxx::__verbose_terminate_handler",
  "abort_message",
  "demangling_terminate_handler",
  "_objc_terminate",
  "RaiseException",
  "KiUserExceptionDispatcher",
  "_CxxThrowException",
]

// Compilers add these to the names of the functions that they split or specialize.
const clone_markers: List<Text> = [".cold", ".constprop", ".isra", ".llvm", ".part"]

pub type GroupId = distinct Text

pub data Signature { functions: List<Text> }

pub fn Signature.of_stack(stack: [Text]) -> Signature {
  var functions = List<Text>()
  for frame in stack {
    if functions.size == max_functions { break }
    name = function_name(frame).first_bytes(max_name_size)
    if name.is_empty() or is_address(name) or is_handler(frame) { continue }

    // A function counts once, so that the depth of a recursion doesn't matter.
    functions.push_unique(name)
  }

  Signature { functions }
}

pub fn Signature.group(self) -> GroupId {
  GroupId(codec.hex(sha256.sha256(json.encode(@functions))[..16]))
}

// Recognizes a frame such as "libc.so.6!__GI_raise(int)+0x1f".
fn is_handler(frame: Str) -> Bool {
  (head, _) = after_module(frame).cut('(')
  name = without_clone_suffix(without_offset(head.trim()))
  crash_handlers.has(name.trim_prefix("__GI_"))
}

// A module may have parentheses, as in "app (x86)!abort", but a '!' between them doesn't end one.
// `without_module` can't make that distinction, since saved groups are named by what it returns.
fn after_module(frame: Str) -> Str {
  (head, rest) = frame.cut('!')
  tail = rest else return frame
  is_enclosed = head.count("(") > head.count(")") and tail.count(")") > tail.count("(")
  if is_enclosed { frame } else { tail }
}

// Takes "draw" from a frame such as "app.exe!draw.isra.0+0x1f".
fn function_name(frame: Str) -> Str {
  without_clone_suffix(without_module(without_offset(frame.trim())))
}

fn without_offset(frame: Str) -> Str {
  (name, offset) = frame.cut_last('+')
  if offset is some(text) and is_address(text.trim()) { name.trim() } else { frame }
}

fn without_module(frame: Str) -> Str {
  (module_name, rest) = frame.cut('!')
  name = rest else return frame
  if module_name.ends_with("operator") or name.is_empty() { frame } else { name }
}

fn without_clone_suffix(name: Str) -> Str {
  var original = name
  for marker in clone_markers {
    (head, rest) = original.cut_text(marker)
    if rest is some(suffix) and (suffix.is_empty() or is_clone_number(suffix)) { original = head }
  }

  original
}

fn is_clone_number(suffix: Str) -> Bool {
  suffix.starts_with(".") and suffix.get(1) is some('0'..='9')
}

fn is_address(text: Str) -> Bool {
  text.strip_prefix("0x") is some(digits) and digits.bytes.all(c => c.to_digit(16) is not none)
}
