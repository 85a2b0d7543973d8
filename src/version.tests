test "numbers compare part by part, by value, however long they are" {
  // Each row's versions are equal, and below the next row's.
  rows: List<List<Text>> = [
    ["0", "v0.0", "000"],
    ["0.0.1"],
    ["2", "v2", "2.0.0", "02.00"],
    ["2.9"],
    ["2.9.99"],
    ["2.10", "v2.10.0", "2.010"],
    ["2.10.0.0.1"],
    ["2.99999999999999999999"],
    ["2.100000000000000000000"],
    ["10"],
    ["9".repeat(63) + "8"],
    ["9".repeat(64)],
  ]

  for rank, row in rows {
    for fix_rank, fix_row in rows {
      expected: Standing = if rank < fix_rank { :stale } else { :current }
      expect row.all(version => fix_row.all(fix => standing(version, FixVersion(fix)) == expected))
    }
  }
}

test "whatever follows a number is ignored" {
  version = "2.10" + each("-beta", ".0-beta.7", " 5", ".", "..5", ".x.5", "rc1.5", "é.5", ".٣")
  expect standing(version, "2.10") is :current and standing(version, "2.10.0.1") is :stale
  expect FixVersion.of(version) is none
}

test "a version that doesn't start with a number is neither stale nor current" {
  version = each("", "nightly", "v", "vv2", "V2", "v.2", ".2", " 2", "-2", "+2", "r2.0", "٣")
  expect standing(version, each("0", "99")) is :unknown
  expect FixVersion.of(version) is none
}

test "a fix's version has up to 64 bytes" {
  expect FixVersion.of("v" + "1".repeat(63)) is not none
  expect FixVersion.of("v" + "1".repeat(64)) is none
}

// ## A plain model

// Reads a version a byte at a time, and pads its number to 8 parts of 8 digits each.
fn padded_number(version: Str) -> Text? {
  var parts: List<Text> = [""]
  for at, byte in version.bytes {
    if at == 0 and byte == 'v' { continue }
    if byte.is_digit() {
      parts[parts.size - 1].add("{Char(byte)}")
    } else if byte == '.' and parts.last() != "" {
      parts.push("")
    } else {
      break
    }
  }

  if parts[0] == "" { return none }
  parts.map(part => part.pad_start(8, '0')).join("").pad_end(64, '0')
}

test "every short version stands as the model says" {
  var versions: List<Text> = [""], longest: List<Text> = [""]
  for _ in 0..5 {
    longest = longest.flat_map(start => "019.v-".char_list().map(last => "{start}{last}"))
    versions.extend(longest)
  }

  fix: FixVersion = each("0", "0.1", "1", "v1.0.1", "1.9", "01.10", "10.0")
  fix_number = padded_number(fix) else panic("it has a number")
  for version in versions {
    expected: Standing = match padded_number(version) {
      some(number) => if number < fix_number { :stale } else { :current }
      none => :unknown
    }

    expect standing(version, fix) == expected
  }
}

test "any version can be compared, with any fix that's accepted" (version: Text, fix: Text) {
  _ = standing(version, FixVersion.of(fix) else "1")
}
