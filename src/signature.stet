// Decides which crashes are similar. Their stacks have the same innermost functions, once the
// details that differ between runs and builds are left out.
import codec
import json
import sha256

const max_functions = 5
const max_name_size = 256

// These run after the fault, so they say nothing about where it was. PROTOCOL.md lists them too.
const crash_handlers: List<Text> = [
  "abort",
  "raise",
  "pthread_kill",
  "__pthread_kill",
  "__pthread_kill_implementation",
  "__pthread_kill_internal",
  "__assert_fail",
  "__assert_fail_base",
  "__cxa_throw",
  "_sigtramp",
  "std::terminate",
  "std::__terminate",
  "__cxxabiv1::__terminate",
  "__cxxabiv1::failed_throw",
  "__gnu_cxx::__verbose_terminate_handler",
  "abort_message",
  "demangling_terminate_handler",
  "_objc_terminate",
  "RaiseException",
  "KiUserExceptionDispatcher",
  "_CxxThrowException",
]

// Compilers add these to the names of the functions that they split or specialize.
const clone_markers: List<Text> = [".cold", ".constprop", ".isra", ".llvm", ".lto_priv", ".part"]

pub type GroupId = distinct Text

pub data Signature { functions: List<Text> }

pub fn Signature.of_stack(stack: [Text]) -> Signature {
  var functions = List<Text>()
  for frame in stack {
    if functions.size == max_functions { break }
    symbol = Symbol.of_frame(frame)
    name = symbol.function_name().first_bytes(max_name_size)
    if name.is_empty() or is_address(name) or symbol.is_handler() { continue }

    // A function counts once, so that the depth of a recursion doesn't matter.
    functions.push_unique(name)
  }

  Signature { functions }
}

pub fn Signature.group(self) -> GroupId {
  GroupId(codec.hex(sha256.sha256(json.encode(@functions))[..16]))
}

// Returns none unless it's spelled as `Signature.group` would spell it. Only a cursor's id needs
// this, since any other is looked up, and is then just missing. It doesn't call summary's `is_hex`,
// because making that public counts as a change to the saved types whose rules use it.
pub fn parse_id_in_cursor(text: Str) -> GroupId? {
  if text.size != 32 or not text.bytes.all(c => c is '0'..='9' | 'a'..='f') { return none }
  GroupId(text)
}

// A frame without its offset and clone notes, cut where a module's name may end.
type Symbol { whole: Str, module_name: Str, after_module: Str? }

fn Symbol.of_frame(frame: Str) -> Symbol {
  whole = without_notes_and_offset(frame)
  (module_name, after_module) = cut_module(whole)
  Symbol { whole, module_name, after_module }
}

// Recognizes a symbol such as "libc.so.6!__GI_raise(int)". Unlike `function_name`, this always
// takes the cut for a module's end, since no spelling may let a handler change a crash's group. So
// "db-operator! abort" is a handler.
fn Symbol.is_handler(self) -> Bool {
  (head, rest) = (@after_module else @whole).cut('(')

  // An offset may also come before the '(', as in "abort+0x1f (libc)".
  name = if rest is none { head.trim() } else { without_notes_and_offset(head) }
  crash_handlers.has(without_clone_suffixes(name).trim_prefix("__GI_"))
}

// Takes "draw" from a symbol such as "app.exe!draw.isra.0".
fn Symbol.function_name(self) -> Str {
  name = without_clone_suffixes(@after_module else "")

  // The '!' belongs to the name in "Point::operator!=" and in "save!", but not in
  // "db-operator!main".
  if name.is_empty() or (@module_name.ends_with("operator") and not starts_with_word(name)) {
    without_clone_suffixes(@whole)
  } else {
    name
  }
}

fn starts_with_word(name: Str) -> Bool {
  name.get(0) is some('a'..='z' | 'A'..='Z' | '0'..='9' | '_')
}

// Cuts at the first '!' that isn't inside parentheses, as in "app (x86)!check(!a)". A '(' that's
// never closed encloses nothing, since a module's name may have been cut short.
fn cut_module(symbol: Str) -> (Str, Str?) {
  var depth = 0, end: Size? = none, depth_at_end = 0
  for at, c in symbol.bytes {
    match c {
      '(' => depth += 1
      ')' if depth > 0 => {
        depth -= 1
        if depth < depth_at_end { end = none }
      }
      '!' if end is none => {
        end = at
        depth_at_end = depth
      }
      else => {}
    }
  }

  if end is some(at) { (symbol[..at], symbol[at + 1..]) } else { (symbol, none) }
}

// Takes "draw(int)" from a frame such as "draw(int) [clone .isra.0] [clone .cold] + 12".
fn without_notes_and_offset(frame: Str) -> Str {
  var symbol = without_offset(frame.trim())
  while before_clone_note(symbol) is some(shorter) { symbol = shorter }
  symbol
}

fn without_offset(frame: Str) -> Str {
  (name, offset) = frame.cut_last('+')
  if offset is some(text) and is_offset(text.trim()) { name.trim() } else { frame }
}

fn is_offset(text: Str) -> Bool {
  is_address(text) or (not text.is_empty() and text.bytes.all(c => c.is_digit()))
}

// Returns none unless the symbol ends with a note such as " [clone .cold]".
fn before_clone_note(symbol: Str) -> Str? {
  (name, suffix) = (try symbol.strip_suffix("]")).cut_last_text("[clone ")
  if (try suffix).has(']') { none } else { name.trim_end() }
}

// This works from the end, since dropping one suffix may uncover another, as in "draw.cold.isra.0".
fn without_clone_suffixes(name: Str) -> Str {
  var original = name
  for at in reverse 0..name.size {
    if name[at] == '.' and is_clone_suffix(original[at..]) { original = name[..at] }
  }

  original
}

fn is_clone_suffix(ending: Str) -> Bool {
  clone_markers.any(marker => {
    ending.strip_prefix(marker) is some(rest) and (rest.is_empty() or is_clone_number(rest))
  })
}

fn is_clone_number(suffix: Str) -> Bool {
  suffix.starts_with(".") and suffix.get(1) is some('0'..='9')
}

fn is_address(text: Str) -> Bool {
  text.strip_prefix("0x") is some(digits) and digits.bytes.all(c => c.to_digit(16) is not none)
}
