// What a caller without a token can learn. `two_worlds` doesn't compare raw connections, so these
// run the same caller against servers with different secrets, and compare all that it's sent.
import server/scenarios
import ./client { ask, Caller, finished_samples, heap, send, threads, with_server }

with scenarios

// Sends every kind of request that needs no token, in each way that it can turn out.
fn outsider_replies(known: Caller, sample: Str) -> List<Text> {
  partial = Caller { number: 1, heap_size: (1 << 20) + 1 }
  whole = Caller { number: 2, version: "2.0" }
  declined = Caller { number: 3 }.without_dump()
  (lying, other_bug) = (Caller { number: 4, version: "3.0" }, Caller { number: 5, stack: ["save"] })
  (group, junk) = (known.group(), "x".repeat(20))
  [
    partial.report(),
    partial.send_piece(threads),
    partial.report(),
    whole.report(),
    whole.send_piece(heap),
    send("outsider", whole.piece_line(threads, "other"), junk),
    whole.send_piece(threads),
    whole.report(),
    declined.report(),
    declined.report(),
    send("outsider", declined.piece_line(threads, junk), junk),
    Caller { ..declined, platform: "mac" }.report(),
    lying.report(),
    send("outsider", lying.piece_line(threads, junk), junk),
    other_bug.report(),
    send("outsider", "AUTH guess"),
    send("outsider", "BUILDS {group}"),
    send("outsider", "BUILDS {other_bug.group()}"),
    send("outsider", "FETCH {group} {sample} heap 0"),
    send("outsider", "FETCH {group} {sample} heap 31"),
    send("outsider", "FETCH {group} 0123 heap 0"),
  ]
}

// `owner` has uploaded a whole dump, and `others` have only been counted.
fn replies_in_world(owner: Caller, others: [Caller] = []) -> List<Text> {
  var replies = List<Text>()
  with_server(() => {
    expect owner.upload() == :everything
    for other in others { expect other.without_dump().verdict().is_new }

    sample = finished_samples(owner.group())[0]
    replies = outsider_replies(owner, "{sample}")
  })

  replies
}

const usual_owner = Caller { number: 1_000 }

test "the outsider's requests are accepted, declined and refused in every way" {
  kinds = replies_in_world(usual_owner).map(reply => {
    ["everything", `"want":"sections"`, "nothing", "is_done"].first_where(
      word => reply.contains(word)
    ) else reply
  })

  expect Set.of(kinds) == Set.of([
    "everything",
    `"want":"sections"`,
    "nothing",
    "is_done",
    "ERR order",
    "ERR damaged",
    "ERR unwanted",
    "ERR conflict",
    "ERR mismatch",
    "ERR denied",
  ])
}

test "no reply to an outsider depends on how many crashes there are, or on which groups" {
  expected = replies_in_world(usual_owner)
  for size in [1, 30] {
    others = List.filled_by(size, n => n).flat_map(n => [
      Caller { number: 2_000 + n },
      Caller { number: 3_000 + n, version: "2.0" },
      Caller { number: 4_000 + n, stack: ["save"] },
    ])
    expect replies_in_world(usual_owner, others) == expected
  }
}

test "no reply to an outsider depends on another's crash id, or on the bytes or size of its dump" {
  expect replies_in_world(Caller { number: 7_777, threads_size: 99, heap_size: 5_000 })
    == replies_in_world(usual_owner)
}

test "no reply to an outsider depends on whether its group's bug has returned" {
  replies = [0, 3].map(return_count => {
    var seen = List<Text>()
    with_server(() => {
      _ = usual_owner.upload()
      expect ask("FIXED {usual_owner.group()} 4.0") == "OK \{}"
      for n in 0..return_count {
        _ = Caller { number: 2_000 + n, version: "4.0" }.without_dump().verdict()
      }

      seen = [(1, "1.0"), (2, "nightly"), (3, "4.0")].map(((number, version)) => {
        Caller { number, version }.report()
      })
    })

    seen
  })

  expect replies[0] == replies[1]
}
