# The protocol
This page is for someone who writes a client. README.md has an example, and NOTES.md has the rules by which the server asks for dumps and makes room for them.

A request is a line of UTF-8, of up to 256 KiB before its LF or CRLF. The reply is one line: `OK` and a JSON object, or `ERR` and a word. An `OK` means that what it says is on disk. A field that has no value is left out, and hashes are SHA-256 in lower-case hex.

A client may send several requests at once. The server closes a connection after a minute of silence, or if one request takes ten minutes to arrive.

## For a computer that crashed
These requests need no token.

### REPORT summary
This counts a crash. The summary is a JSON object:

| Field | What it holds |
|-|-|
| `crash` | 32 random lower-case hex digits, made once for each crash. Keep it secret. |
| `version`, `platform` | 1 to 64 bytes each. Together they're a *build*, and builds are told apart by their exact spelling. |
| `stack` | The active functions, innermost first. Cut a very deep one to fit the line. |
| `sections` | The dump's table, if there's a dump, of up to 256 sections. Each has a `size` of up to 1 TiB, a `sha256`, and its own `name` of 1 to 64 ASCII characters with no space. |

The reply says whether the server wants `everything`, some `sections` or `nothing`. It lists the sections that are still to be sent, and the piece to send next:

    OK {"group":"…","is_new":true,"want":"everything","sections":["heap"],"next":{"section":"heap","offset":0,"size":5}}

### PIECE crash section offset size sha256
This line is followed by `size` bytes, and has their hash. Sections go in the order of the report's reply, in pieces of 1 MiB, of which a section's last may be shorter. The reply has the `next` piece, or `"is_done":true`.

A piece that gets `ERR damaged` can be sent again. But `ERR mismatch` means that a whole section isn't the one in the summary, and it ends the upload. That crash stays counted and is never asked for anything again, so that another can give the dump.

### Resuming
After any break, error or lost reply, send the same `REPORT` again. It isn't counted twice, and its reply says where to go on. The server remembers a crash's id for good, and refuses a different summary with that id.

A crash stays in the group where it was first counted, under the names that it had then, even if an older server grouped it differently. The reply names that group, and any sample goes there.

## For developers
| Request | What it does |
|-|-|
| `AUTH token` | Signs this connection in, which the other requests need. |
| `GROUPS [cursor]` | Lists the groups, with the most crashes first. |
| `TOP filter` | Ranks the groups by their crashes of one version or platform. |
| `BUILDS group [cursor]` | Lists the group's crashes for each build. |
| `SAMPLES group` | Shows the group's allowance and samples. |
| `FETCH group sample section offset` | Replies `OK {"size":N}`, and then sends the section's N bytes from that offset on. |
| `DELETE group sample` | Removes a finished sample, even the group's last. |
| `ALLOW group number` | Sets the group's allowance, from 0 to 32, and removes samples to fit it. With 0, its crashes are only counted. |
| `FIXED group version` | Marks the group as fixed from that version on, replacing any mark. |
| `REOPEN group` | Removes any mark. |

A request that has nothing to tell gets `OK {}`. A word after any of these commands but `AUTH` and `TOP` may have up to 1,024 bytes.

### Lists
`GROUPS`, `TOP` and `BUILDS` give 100 `items` at a time, and a cursor in `next` if there are more. A cursor still works after a restart, and after more crashes. A cursor for `GROUPS` or `BUILDS` gets `ERR bad` if it's cut short or changed, or if another list gave it.

- An item of `GROUPS` has the `group`, its `functions`, `crashes`, `first_seen` and `last_seen`, its `representative` sample and its `state`. A marked group also has `fixed_in`, as it was spelled, and the count `returns`.
- An item of `BUILDS` has a `version`, a `platform`, and their `crashes`, `first_seen` and `last_seen`.
- `SAMPLES` has the `allowance`, the number of `promised` samples, and a list of the `finished` ones. Each of those has its id in `sample`, its `version` and `platform`, `is_complete`, `asked_at` and its table of `sections`.

A group's **representative** is chosen within the build of the complete sample that finished last. It's that build's complete sample with the most bytes, or on a tie, the one that finished last.

### Ranking
`TOP`'s filter is a JSON object with any of `version`, `platform`, `state` and `cursor`. Versions and platforms match by exact spelling, and a field that's left out matches everything.

    TOP {"version":"2.0","state":"open"}

It lists each group that's in that state and has a matching crash, with the most of those first, and on a tie, the greater id. An item is as in `GROUPS`, but `crashes`, `first_seen` and `last_seen` cover only the matching crashes, and `total` is the group's whole count.

For the next page, add `next` to the same filter as `cursor`. A filter gets `ERR bad` if it has a `null`, a repeated or unknown field, or a cursor that isn't a count, a `-` and an id of 32 lower-case hex digits.

Each page is ranked afresh, so a group whose count or state changes between pages may be missed. A page takes about half a second for 50,000 groups of four builds each, and reports go on meanwhile.

### Fetching
`FETCH` checks the whole section against its hash, even from an offset, so resuming far into a large one takes a while to start. If the file has been damaged, the connection closes before the last of the N bytes. If it's gone, the reply is `ERR busy`. Either way the log says so. `DELETE` that sample, so that another can be asked for.

### Lowering an allowance
If its number is below the places that are taken, `ALLOW` removes just enough of the group's finished samples to fit, in the order that NOTES.md gives. The reply has their ids in the order that they went:

    OK {"removed":["…","…"]}

As with `DELETE`, their space is free at once, their files go a moment later, and the log names each one with the developer.

Promised samples and the group's first complete sample always stay. If those don't fit, the reply is `ERR taken`, and nothing changes. So before `ALLOW group 0`, lower the allowance to 1 and `DELETE` that sample.

When the server's memory is full, `ALLOW` and `DELETE` use the store's small reserve. An `ALLOW` that removes more than two samples or so may then get `ERR busy`, so lower it in steps. If the disk fails so that an `ALLOW` may or may not have been saved, the connection closes with no reply, and `SAMPLES` shows what happened.

### Fixed bugs
A group's `state` is `open` with no mark, `returned` if its mark has a return, and otherwise `fixed`. Marking and reopening change no count of crashes, and remove no sample. In a marked group, on every platform:
- A crash or sample whose version is below the mark's is **stale**. A stale crash is counted, but gets no new upload. Stale samples are the first to go when room is needed.
- A crash whose version is the mark's or above is a **return**, if it's first counted after the mark was set. Marking again, even with the same version, starts from no returns.

Versions are compared by their *numbers*: the decimal numbers, joined by dots, that they start with after an optional lower-case `v`. Those compare part by part, by value, and a missing part is 0. So `2.9` is below `2.10`. A version with no number, such as `nightly`, is neither stale nor a return. `FIXED` takes a number with nothing after it, of up to 64 bytes.

Whatever follows the number is ignored. So `v2.10.0-beta` equals `2.10`, and its crashes are returns of a bug that was fixed in `2.10`, even if that beta came before the fix.

## Errors
| `ERR` | What it means | Closes the connection |
|-|-|-|
| `unknown` | There's no such command, or the line isn't UTF-8. | Yes |
| `bad` | The line is too long, or an argument is missing, malformed or out of range. | Yes |
| `denied` | The token is wrong, or the command needs one. | Yes |
| `busy` | The server can't do it now. It's safe to send it again later. | Yes |
| `conflict` | Another crash was reported with that id. This one isn't counted. | No |
| `missing` | There's no such group, finished sample or section. | No |
| `taken` | The group's promised samples and its first complete one exceed that allowance. | No |
| `damaged` | The piece doesn't have the hash that it came with. | No |
| `order` | It isn't the upload's next piece. | No |
| `unwanted` | The crash has no upload under way. | No |
| `mismatch` | The section doesn't have the hash that the summary gave. | No |

## How a stack is read
Crashes are in one group if they have the same five innermost functions, in the same order, whatever their build. A function counts once, and only the first 256 bytes of its name matter. Bare addresses and crash handlers are left out, wherever they stand, and crashes with no other frame share one group.

### Functions' names
A frame's function is named without its module (`app.exe!`), and without these endings, which come in this order:

| Ending | Forms | Example |
|-|-|-|
| Any number of compiler's suffixes | `.cold`, `.constprop`, `.isra`, `.llvm`, `.lto_priv` or `.part`. A dot and a digit may follow one, and then the rest of the name goes too | `draw.lto_priv.0.cold` |
| Any number of clone notes | `[clone …]` with the spaces before it, whatever suffix it holds up to its first `]` | `draw(int) [clone .cold]` |
| One offset | The last `+`, with or without spaces around it, and then decimal digits, or `0x` and hex digits, to the frame's end | `draw + 120`, `draw+0x1f` |

Any other ending is part of the name, as in `draw.localalias` and `draw[abi:cxx11]`.

A `!` that follows `operator` is part of a function's name, unless an ASCII letter, a digit or `_` comes next. So `Point::operator!=(Point)` is kept whole, and `db-operator!main` is `main`. The rule has a limit: a module whose name ends in `operator` stays in the name of a function that starts with anything else, as in `db-operator!(anonymous namespace)::run`.

### Crash handlers
These run after the fault, so they say nothing about where it was:

| For | Names |
|-|-|
| Aborts and signals | `abort`, `raise`, `pthread_kill`, `__pthread_kill`, `__pthread_kill_implementation`, `__pthread_kill_internal`, `_sigtramp` |
| Assertions | `__assert_fail`, `__assert_fail_base` |
| Uncaught exceptions | `__cxa_throw`, `std::terminate`, `std::__terminate`, `__cxxabiv1::__terminate`, `__cxxabiv1::failed_throw`, `__gnu_cxx::__verbose_terminate_handler`, `abort_message`, `demangling_terminate_handler`, `_objc_terminate` |
| Windows | `RaiseException`, `KiUserExceptionDispatcher`, `_CxxThrowException` |

In deciding whether a frame is one, its module and those endings make no difference, and nor do a leading `__GI_` and everything from its first `(` on. What's left must be a handler's whole name. So `libc.so.6!__GI_abort.cold+0xd3` and `std::terminate()` are handlers, and `abort_transfer` and `Job::abort()` aren't.

Any other handler is taken for an ordinary function. Those keep their `__GI_` and their parameters, so `draw(int)` and `draw(float)` are different.
