// Compares a crash's version with the one that its bug was fixed in, by their numbers.

// What a developer may mark a group with. It's a number and nothing more, such as "v2.10".
pub type FixVersion = Text where it.size <= 64 and is_just_a_number(it)

const digits = ascii_set("0123456789")

fn is_just_a_number(text: Str) -> Bool {
  text.trim_prefix("v").split('.').all(part => part.size > 0 and part.skip(0, digits) == part.size)
}

pub type Standing =
  | stale    // It's from before the fix.
  | current  // It should have the fix.
  | unknown  // There's no fix, or the version has no number.

pub fn standing(version: Str, fixed_in: FixVersion?) -> Standing {
  claim if fixed_in is none { result is :unknown }

  fix = fixed_in else return :unknown
  number = number_of(version) else return :unknown
  fix_number = number_of(fix) else panic("a fix's version has a number")
  if number < fix_number { :stale } else { :current }
}

pub fn is_stale(version: Str, fixed_in: FixVersion?) -> Bool {
  standing(version, fixed_in) is :stale
}

// Reads the number that a version starts with, in a form that `<` orders by value. A part may be
// too long for any integer, so it's a count of significant digits and then those digits.
fn number_of(version: Str) -> List<(Int, Text)>? {
  var parts = List<(Int, Text)>()
  for part in version.trim_prefix("v").split('.') {
    end = part.skip(0, digits)
    if end == 0 { break }

    significant = part[part.skip(0, "0")..end]
    parts.push((significant.size, significant))
    if end < part.size { break }
  }

  if parts.is_empty() { return none }

  // A missing part is 0, so "2.0" has to equal "2".
  while parts.last() is some((0, _)) { _ = parts.pop() }
  parts
}
