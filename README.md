# Crash dump triage

A TCP server that counts every crash, and asks only for the parts of its dump that the collection lacks. When a bad release crashes thousands of computers, one uploads its whole dump, two more send any small sections that differ, and the rest are counted and sent away.

## Running it

    stet build
    TOKENS=ann:$(head -c16 /dev/urandom | od -An -tx1 | tr -d ' \n' | tee token) \
      tmp/main --listen 127.0.0.1:7000

`TOKENS` has a `name:token` pair for each developer, with commas between them. The connection isn't encrypted, and dumps hold customers' memory, so put a TLS proxy in front of it on any network that you don't trust.

| Option | Default | |
|-|-|-|
| `--data` | `data` | The folder for counts and dumps |
| `--allowance` | 8 | How many samples a new group may have, from 0 to 32 |
| `--patience` | `10m` | How long an upload keeps its place without sending a piece |
| `--space-mib` | 102400 | The space for all samples. Leave some of the disk for the counts |
| `--max-dump-mib` | 16384 | The largest dump to ask for |

In a second bash, in the same folder, report a crash, upload its dump, and look at it as a developer:

    exec 3<>/dev/tcp/127.0.0.1/7000
    say() { printf '%s\n%s' "$1" "$2" >&3; read -r reply <&3; echo "$reply"; }
    id=5f1c0e9a7b3d48a2916c0d4e8f7a2b63 hash=$(printf hello | sha256sum | cut -c-64)

    say 'REPORT {"crash":"'$id'","version":"2.0","platform":"linux","stack":["draw+0x1f","main"],"sections":[{"name":"heap","size":5,"sha256":"'$hash'"}]}'
    say "PIECE $id heap 0 5 $hash" hello
    say "AUTH $(cat token)"
    say GROUPS

## The protocol
A request is a line of UTF-8, of up to 256 KiB. The reply is one line: `OK` and a JSON object, or `ERR` and a word. An `OK` means that what it says is on disk. Hashes are SHA-256 in lower-case hex.

### For a computer that crashed
`REPORT summary` counts a crash. The summary is JSON, as above:
- `crash` is 32 random lower-case hex digits, made once for each crash. Keep it secret.
- `version` and `platform` have 1 to 64 bytes each. Together they're called a *build*.
- `stack` has the active functions, innermost first. Cut a very deep one to fit the line.
- `sections` is the dump's table, of up to 256 sections. Each has a `size` of up to 1 TiB, a `sha256`, and its own `name` of 1 to 64 ASCII characters with no space.

The reply says whether the server wants `everything`, some `sections` or `nothing`, and which piece to send next:

    OK {"group":"…","is_new":true,"want":"everything","sections":["heap"],"next":{"section":"heap","offset":0,"size":5}}

`PIECE crash section offset size sha256` is followed by that many bytes, and has their hash. Sections go in the order of the reply, in pieces of 1 MiB, of which a section's last may be shorter. The reply has the `next` piece, or `"is_done":true`.

**To resume,** after any break, error or lost reply, send the same `REPORT` again. It isn't counted twice, and its reply says where to go on. A crash stays in the group where it was first counted, even by a server that grouped differently. The reply names that group, and any sample goes there.

A piece that gets `ERR damaged` can be sent again. But `ERR mismatch` means that a whole section isn't the one in the summary. That crash stays counted and is never asked for anything again, so that another can give the dump.

### For developers
| Request | Reply |
|-|-|
| `AUTH token` | Signs in, which the others need |
| `GROUPS [cursor]` | The groups, most crashes first, each with its functions, its `representative` sample and its `state` |
| `TOP filter` | The groups, ranked by their crashes of one version or platform (Ranking, below) |
| `BUILDS group [cursor]` | The group's crashes for each version and platform |
| `SAMPLES group` | Its allowance, its number of promised samples, and its finished ones with their section tables |
| `FETCH group sample section offset` | `OK {"size":N}`, and then the section's N bytes from that offset on |
| `DELETE group sample` | Removes a finished sample, even the last, as when its bug is fixed |
| `ALLOW group number` | Sets the group's allowance, and removes samples to fit it (Lowering an allowance, below). With 0, its crashes are only counted |
| `FIXED group version` | Marks the group as fixed from that version on, replacing any mark (Fixed bugs, below) |
| `REOPEN group` | Removes any mark |

`FETCH` checks the whole section against its hash, even from an offset, so resuming far into a large one takes a while to start. If the file has been damaged, the connection closes before the last of the N bytes, and the log says so. `DELETE` that sample, so that another can be asked for.

`GROUPS` and `BUILDS` give 100 `items` at a time, and a cursor in `next` if there are more. A cursor still works after a restart, and after more crashes. One that's cut short or changed, or that another list gave, gets `ERR bad`. src/rejection.stet explains each `ERR` word, and says which ones close the connection. NOTES.md has the rules for grouping, asking and making room.

## Lowering an allowance
If its number is below the places that are taken, `ALLOW` removes just enough of the group's finished samples to fit. They go in the order for making room, in NOTES.md, but none has to be a day old. The reply has their ids in the order that they went, or is `OK {}` if none had to:

    OK {"removed":["…","…"]}

As with `DELETE`, their space is free at once, their files go a moment later, and the log names each one with the developer.

Promised samples and the group's first complete sample always stay. If those don't fit, the reply is `ERR taken`, and nothing changes. So before `ALLOW group 0`, lower the allowance to 1 and `DELETE` that sample.

## Fixed bugs
A group's `state` is `open` with no mark, `returned` if its mark has a return, and otherwise `fixed`. A marked group's line also has `fixed_in`, as it was spelled, and the count `returns`. On every platform:
- A crash or sample whose version is below the mark's is **stale**. A stale crash is counted, but gets no new upload. Stale samples are the first to go when room is needed, though a group's first complete sample stays.
- A crash whose version is the mark's or above is a **return**, if it's first counted after the mark was set. Marking again starts from no returns.

Versions are compared by their *numbers*: the decimal numbers, joined by dots, that they start with after an optional lower-case `v`. Those compare part by part, by value, and a missing part is 0. So `2.9` is below `2.10`. A version with no number, such as `nightly`, is neither stale nor a return. `FIXED` takes a number with nothing after it, of up to 64 bytes.

**Whatever follows the number is ignored.** So `v2.10.0-beta` equals `2.10`, and its crashes are returns of a bug that was fixed in `2.10`, even if that beta came before the fix.

## Ranking
`TOP`'s filter is a JSON object with any of `version`, `platform`, `state` and `cursor`. Versions and platforms match by exact spelling, and a field that's left out matches everything.

    TOP {"version":"2.0","state":"open"}

It lists each group that's in that state and has a matching crash, with the most of those first, and on a tie, the greater id. A line is as in `GROUPS`, but `crashes`, `first_seen` and `last_seen` cover only the matching crashes, and `total` is the group's whole count. A page has 100 `items`. If there are more, add its `next` to the same filter as `cursor`. One that isn't a count, a `-` and a group's id gets `ERR bad`.

Each page reads the counts of every group in that state. That takes about half a second for 50,000 groups of four builds each, and reports go on meanwhile.

## Which dumps are kept
The server can't tell junk from a dump, so **making room never removes a group's first complete sample,** however old it is. That's the one that finished earliest, of the complete samples that the group now has. It may itself be junk, or of an old version. The remedy is to `DELETE` it, and the next earliest is then protected. A later dump has no such protection, and junk can push it out.

A group's **representative** is chosen within the build of the complete sample that finished last. It's that build's complete sample with the most bytes, or on a tie, the one that finished last. So junk of another build can still become the representative, and so can junk that's larger than the dump.

## Functions' names
A frame's function is named without its module (`app.exe!`), and without these endings, which come in this order:

| Ending | Forms | Example |
|-|-|-|
| Any number of compiler's suffixes | `.cold`, `.constprop`, `.isra`, `.llvm`, `.lto_priv` or `.part`. A dot and a digit may follow one, and then the rest of the name goes too | `draw.lto_priv.0.cold` |
| Any number of clone notes | `[clone …]` with the spaces before it, whatever suffix it holds up to its first `]` | `draw(int) [clone .cold]` |
| One offset | The last `+`, with or without spaces around it, and then decimal digits, or `0x` and hex digits, to the frame's end | `draw + 120`, `draw+0x1f` |

**Any other ending is part of the name,** as in `draw.localalias` and `draw[abi:cxx11]`. A crash that an older server counted stays in its group, under the names that it had then.

**A `!` that follows `operator` is part of a function's name,** unless an ASCII letter, a digit or `_` comes next. So `Point::operator!=(Point)` is kept whole, and `db-operator!main` is `main`. A frame can't always settle this, and the rule has a limit: a module whose name ends in `operator` stays in the name of a function that starts with anything else, as in `db-operator!(anonymous namespace)::run`.

## Crash handlers
Crashes are grouped by their five innermost functions, leaving out the handlers that run after the fault, wherever they stand in the stack. These are the known handlers:

| For | Names |
|-|-|
| Aborts and signals | `abort`, `raise`, `pthread_kill`, `__pthread_kill`, `__pthread_kill_implementation`, `__pthread_kill_internal`, `_sigtramp` |
| Assertions | `__assert_fail`, `__assert_fail_base` |
| Uncaught exceptions | `__cxa_throw`, `std::terminate`, `std::__terminate`, `__cxxabiv1::__terminate`, `__cxxabiv1::failed_throw`, `__gnu_cxx::__verbose_terminate_handler`, `abort_message`, `demangling_terminate_handler`, `_objc_terminate` |
| Windows | `RaiseException`, `KiUserExceptionDispatcher`, `_CxxThrowException` |

In deciding whether a frame is one, its module and those endings make no difference, and nor do a leading `__GI_` and everything from its first `(` on. What's left must be a handler's whole name. So `libc.so.6!__GI_abort.cold+0xd3` and `std::terminate()` are handlers, and `abort_transfer` and `Job::abort()` aren't.

**Any other handler is taken for an ordinary function.** Those keep their `__GI_` and their parameters, so `draw(int)` and `draw(float)` are different.

## What's proved
The proofs take the libraries at their word: the store, files, SHA-256 and the check of a token. They say nothing of a request that panics or is stopped. They're about what the server decides and saves, so **reading the options and requests, and writing the replies and the log, are only tested.** So is how two versions compare.

**Counts**
- **Counted once.** A new crash adds one to its group's count and to its build's, and a repeat changes no count. No crash is ever forgotten, and no count moves without a crash. Telling a repeat from another crash with the same id is only tested.
- **Counted, even if declined.** A report gets `OK` only if its crash is counted. What its dump is, and how little room there is, never keep it from being counted. If the decision about the dump can't be saved, the server tries to save just the count. That this works when memory runs out is only tested.
- **Returns.** A new crash adds one to its group's returns just if its version is the mark's or above, whatever happens to its dump. A repeat adds none, and a report changes nothing else in a mark. Only a developer sets or removes a mark, and a new one has no returns. A group is `fixed` just if it has a mark with no returns.
- **Ranking.** The count that a group is ranked by is the sum of its matching builds' counts. Which groups are listed, their order, their times and the pages are only tested.

**Samples**
- **The allowance.** A group's finished and promised samples never exceed it.
- **The first complete sample.** No report, piece, abandoned upload or `ALLOW` takes a group's first complete sample, or makes another the first. Only a developer's `DELETE` can, and that takes no sample but the one that it names. Removing a sample leaves the rest in the order that they finished.
- **Lowering an allowance.** `ALLOW` removes just as many finished samples as are over the number, and gives the ids of exactly those for its reply. It frees their space, and leaves promised samples and other groups' samples alone. With `ERR taken`, it removes none. The group's own check refuses a number just if its promised samples and its first complete one don't fit. That `ALLOW` otherwise goes through, that counts and marks stay, and that it's whole or not at all after a kill, are only tested.
- **Stale samples.** A group that has to give up a sample gives the stale one that finished first, if it has any besides its first complete sample. Marking removes no sample. That samples are judged by their group's current mark is checked whenever anything is saved. That every group's stale samples go before any other, for space, is only tested.
- **The representative** is the one that's described above, and a group has one just if it has a complete sample.
- **Abandoning** an upload frees its place, and takes no other sample's. Noticing that one was abandoned is only tested.
- **The space.** Nothing takes the samples over `--space-mib`, or further over it if it has been lowered. This is about their recorded sizes. That a removed sample's file goes too is only tested.
- **The records agree.** A group has as many promised places as uploads, and the space in use is what the samples take. Every upload and sample is in the group that its crash is counted in, and developers can list that group. The proof of that last sentence doesn't cover an older server's data, so a changed group or upload is also checked before it's saved.

**Asking**
- **What's lacking.** Until a group has a whole dump of a build, finished or promised, every section is lacking. After that, a section is lacking just if no sample of that build has the same one, and they have too few different ones of its name: fewer than three for a section of up to 1 MiB, and none for a larger one. How many samples have each of those makes no difference.
- **What's asked for.** A new upload is for all that's lacking, or for just the small sections that are lacking. That's decided when it begins, and not again when it resumes.
- **A dump with room isn't declined.** A crash that isn't stale, and has no sample, upload or mismatch, is asked for all that's lacking if its group has a free place, that fits in the free space and `--max-dump-mib`, and the promise can be saved. Falling back to the small sections, removing spare samples to make room, and starting again after an upload ran out, are only tested.
- **A stale crash** is never promised a new upload. It keeps one that it already had, until that runs out.
- **A mismatch.** A section with the wrong hash is recorded against its crash, and no other crash, as its upload ends. No change loses that record, or gives such a crash an upload.

**Dumps**
- **Pieces.** A piece is accepted only if it has the hash that it came with, and only once it has been written at the upload's position in its file, and synced.
- **Sections.** A section is accepted just if its bytes, as they arrived, have the hash that its summary gave. A sample is finished only by accepting its last section. This is proved a piece at a time, and the file isn't read back until `FETCH`. That two pieces which arrive at once don't get mixed, that `FETCH` reads the right bytes, and that it notices a damaged file, are only tested.
- **Files.** A dump's file is removed only after a check that its crash's group no longer has the sample. No other group can have it, except perhaps in an older server's data. This relies on the store never giving out a sample's id twice.

**Only developers see counts and dumps**
- **Signing in** succeeds just if the token is a developer's, and a developer's request is answered only on a connection that has signed in. Other callers reach the store only by `REPORT` and `PIECE`, and can't start a download.
- **Replies to reports.** What the server decides about a report doesn't depend on the counts of other crashes. Its reply does tell something of the samples and the mark, as NOTES.md says. That callers learn nothing more is only tested, by comparing what servers with different counts and dumps send to one caller. Those tests cover the replies to pieces too, and every refusal but `bad` and `busy`. Nothing checks what a reply's timing gives away.

The rest is only tested. That includes grouping, leaving out handlers and frames' endings, resuming, the order in which samples go, that a failed search for space isn't repeated, the lists that developers get and their cursors, and that counts and dumps survive kills, power failures and a full disk. The scripts in test/ try the built server with 5,000 callers, a kill partway through a 256 MiB upload, a full archive, a bad release with too little memory, lowering the largest group's allowance, and a ranking of 50,000 groups.

## The code
| In src/ | |
|-|-|
| main, talk, protocol, rejection | Options and claims on the whole program, each connection's loop, parsing and errors |
| reporting, browsing | The requests of crashed computers, and of developers |
| summary, signature, counts | What a caller says, which group it's in, and the counts with their marks |
| version, ranking | Comparing a version with a fix's, and the order of `TOP` |
| wants, collection, archive, shortage | What's lacking, one group's samples, room across all groups, and the last failed search for it |
| upload, running_hash | An upload's progress, and its section's hash so far |
| dump_files, tidying | The samples' files, and the jobs that remove them and end abandoned uploads |
| state | The stored data, and the rules for every change |
