# Reviews
Bugs 1 to 4 have since been fixed, and a crash is no longer asked again after a mismatch. The owner
has left the other gaps as they are.

## 2027-01-07, at dce6020

### Bugs, worst first
Each was seen on the built server, starting empty.

**1. A module whose name ends in `operator` stays in its functions' names, which can split one bug
into a group for each crash.**
- Input: upload 20 crashes of `1.0` on `linux`, each with `threads` of 900 bytes and a `heap` of
  2 MiB. The stack is `["db-operator!0x7f001234","db-operator!reconcile","db-operator!main"]`, with
  another address in each crash.
- Right answer: one group of 20 crashes, with the functions `reconcile` and `main`, and one request
  for `everything`. README.md says that a function is named without its module, and NOTES.md that
  the module ends at the first `!` outside parentheses and that bare addresses are ignored. With the
  module `db-manager`, that's what happens.
- What it did: it made 20 groups, and asked all 20 callers for `everything`. `GROUPS` shows
  functions such as `db-operator!0x7f001234`. Even with no address, `["db-operator!reconcile"]` and
  `["reconcile"]` are in different groups.

**2. Identical copies of a small section count toward its three different ones.**
- Input, with `--patience 2s`: five crashes of one stack and build, each with `threads` of 900 bytes
  and its own `heap` of 2 MiB.
  1. Report the first. It's asked for everything, and sends nothing.
  2. Upload the second, whose `threads` is X. It's asked for `threads`.
  3. Wait until the first's upload has run out.
  4. Upload the third, whose `threads` is X too. It's asked for everything.
  5. Upload the fourth, whose `threads` is Y.
  6. Report the fifth, whose `threads` is Z.
- Right answer: the fifth is asked for `threads`. NOTES.md says that a small section is wanted until
  there are three *different* copies. The group has two, and five free places.
- What it did: `"want":"nothing"`, and `SAMPLES` lists X, X and Y. The same happens if the first
  crash does upload its dump, and a developer deletes it in step 3.

**3. A malformed cursor is answered as if it were good.**
- Input: with 250 groups, send `GROUPS` with the first page's `next`, less its last three
  characters. Or send `GROUPS x`, `BUILDS group zz` or `TOP {"cursor":"5-"}`.
- Right answer: `ERR bad`, which src/rejection.stet gives for a malformed argument. NOTES.md calls a
  `TOP` cursor malformed unless it's a count, a `-` and an id.
- What it did: each got `OK` and a page. `GROUPS` and `BUILDS` gave the first page again, so a script
  that adds up pages would count it twice with no warning.

### For the owner to decide
README.md or NOTES.md allows each of these. I tried them, and they could hurt a user.
- **Seven lines from a stranger remove every spare sample.** With default options and three groups
  of three samples, I reported six dumps of 16 GiB and one of just under 4 GiB, and sent no piece.
  Each group was left with only its first complete sample, and the other files were deleted. A real
  new crash was then declined. Should samples go before any of the new dump has arrived?
- **Promises can keep `ALLOW` from lowering anything.** In a group with one sample, a stranger
  reported seven made-up versions and sent nothing. `ALLOW group 7` and `ALLOW group 2` then got
  `ERR taken`, and a new release's dump was declined. Should `ALLOW` be able to take back a promise?
- **`ALLOW group 0` gets `ERR taken` if the group has a complete sample.** This is NOTES.md's open
  question. README.md's way around it takes three steps, and a new crash can take the place between
  the last two.
- **Junk can keep out a real dump, or outlast one.** After a whole dump with a `heap` of one byte,
  that build's real `heap` was declined. With real dumps of `1.0` and `2.0`, and then one byte of
  `9.9`, `ALLOW group 2` removed the only dump of `2.0`, and the junk was the representative.
- **A large dump is declined if the spare samples are spread thinly.** With a full archive of 3,000
  groups that had 2 MiB each to spare, a new group's first dump of 2,001 MiB was declined, since the
  search stops at 1,000 groups.
- **Unrelated bugs can share a group.** Two stacks that differed only below five frames of Rust's
  panic handlers, which aren't on the list, were one group. So were `["push!(a)","main"]` and
  `["pop!(a)","main"]`, since `push` and `pop` are taken for modules.
- **A beta from before a fix makes its group `returned`,** as `2.10.0-beta` did after `FIXED` at `2.10`.
- **A damaged file goes unnoticed until it's fetched.** One that was overwritten during its upload
  still got `"is_done":true`, and became the first complete sample. `FETCH` of a file that's gone gets
  `ERR busy`, which tells the developer to try again later.
- **With memory full, `ALLOW` may not work in one step.** At `STET_MEMORY=96M`, lowering 8 to 2 got
  `ERR busy` and changed nothing, while lowering another group from 8 to 7 worked.

### What else I tried, and found right
- Six callers and two developers at once for a minute, with `ALLOW`, `FIXED`, `REOPEN`, abandoned
  uploads, little space and 32 kills. All 2,229 crashes were counted once, and no allowance was
  exceeded. Each of the 832 samples that `ALLOW` named was named once, logged and gone, and the files
  that were left were just the listed samples, with the right hashes.
- Thirty `ALLOW`s in a row that removed 31 samples each, and odd numbers and group ids.
- A dump of 4,200 MiB, fetched from near its end, and fetched whole while it was deleted.
- Frames and stacks as long as a line allows, odd JSON, paging through builds with NULs, quotes and
  newlines in their names, and a cursor after a restart.
- An upload that ran out while the server was down, and 2,500 reports and a restart with memory full.
- Dump files that were changed or cut short, whose `FETCH` never delivered a whole wrong section.
- A second server on the same folder, which is refused. A `data` that's a link works, and a
  `data/dumps` that links outside it is refused at the start.
- The store's journal cut in half. After a clean stop the server refuses to start. After a kill it
  takes that for a torn write, logs it, and goes on with the counts that are left.

## 2027-01-07, at 45491cd
A second review of the same code, which looked where the first didn't. The three bugs above are
still open.

### Bugs
**4. If making room runs out of memory, every crash of a bad release waits for it to be tried again.**
It took a server that was short of memory. I didn't see it with the default limit.
- Input, seen on the built server:
  1. With `--space-mib 8000`, upload a crash of each version from `1.0` to `1.7`, for each of 1,000
     stacks. Each has six sections of 50 random bytes, with the same six names.
  2. Send `FIXED group 2` for each group, so that 7,000 samples are stale and may go.
  3. Restart with `STET_MEMORY=64M`.
  4. From 20 callers at a time, report 1,000 crashes of one new stack and build, each with a `heap`
     of 6,900 MiB.
- Right answer: all are counted and sent away within seconds. With a `heap` of 7,100 MiB, for which
  the search fails too, that takes 0.2 s. NOTES.md says that a failed search isn't repeated for ten
  seconds, and thousands of callers with one huge dump are what SPEC.md is about.
- What it did: it took **158 s**, and logged `deciding about a dump was stopped: "the work ran out of
  memory"` 1,000 times. Another group's reports, which had no dump, waited up to 3 s each, where they
  had waited 0.02 s. Every crash was counted, and no sample was lost.
- Two other ways to see it:
  - test/run.stet's `crowded` archive at `STET_MEMORY=112M`, with its dump of 50 MiB. The script
    reports one such crash. 5,000 of them, 200 at a time, took 80 s.
  - The archive of steps 1 and 2 at `STET_MEMORY=512M` and `--space-mib 16000`, once a stranger has
    filled the memory with 7,880 promises of 256 sections each. Step 4 then took 19 s.

### For the owner to decide
README.md or NOTES.md allows each of these, or says nothing of it. I tried them, and they could hurt
a user.
- **100 KiB of junk fills the default space for good.** In 26 s, a stranger uploaded 102,400 dumps of
  one byte, each with its own stack. Each counts for 1 MiB and is its group's first complete sample,
  so none can be removed for room. A real crash was then declined, and again after a restart. Getting
  the space back takes a `DELETE` for each.
- **One computer can keep a build's dump from ever arriving.** Its `heap` had a byte that differed
  from its summary's. It got `ERR mismatch`, reported again as README.md says to after any error, and
  was asked for everything again, five times out of five. The good crashes in between weren't asked
  for their `heap`, and the group had no complete sample. A stranger did the same by sending sections
  of one byte, each just in time, which could last 42 hours for one report at the default patience.
  Should a crash be asked again after a mismatch?
- **Stacks with no symbols share one group.** `["app.exe+0x1a2b","app.exe+0x77f0","kernel32.dll+0x17034"]`
  and the same with other offsets in `app.exe` were one group, so the second's `heap` was declined.
- **glibc's frames get a group for each address,** as `./app(draw+0x1f) [0x55d0c0a4]` and
  `./app(draw+0x1f) [0x5612f0a4]` did, and both were asked for everything. gdb's
  `0x00007f12 in draw ()` keeps its address too. `Point::operator !=(Point)`, with that space, is
  named `=(Point)` unless it has a module.
- **A commit's hash is taken for a version's number.** After `FIXED` at `2.1`, a crash of `1c9e4f2`
  was stale and was declined, and one of `7f3c2ab` made the group `returned`.
- **`GROUPS` can miss the group that's growing.** With 150 groups, one on the second page had two more
  crashes between the pages, and was on neither. NOTES.md warns of this only for `TOP`.
- **Restoring an older store leaves dumps that nobody can list or delete.** I put back a copy of the
  store, and kept `data/dumps`. The newer dumps, which are customers' memory, stayed there uncounted,
  and the log said nothing of them. After two restores, `--space-mib 7` held 14 MiB.
- **With little memory, promises can stop real uploads.** At `STET_MEMORY=96M`, after a stranger's
  1,479 promises, each 1 MiB piece of an upload that had begun earlier got `ERR busy`. At 256M they
  went through.
- **An empty section isn't in a complete sample's table,** and `FETCH` of it gets `ERR missing`.

### What else I tried, and found right
- A model of the rules for asking, making room, marks and the representative, against 45,000 random
  steps with kills. Verdicts, samples, removals, counts, fetched bytes and the number of files all
  agreed. No sample in it was a day old.
- Data that real older servers saved (76fe92d, a618423 and 35b7857), after a stop and after a kill.
  Repeats were recognized, an upload resumed, and the old samples made room.
- The same pieces on five connections at once, some reset and some with other bytes, and 600 uploads
  at once. Every finished sample that I fetched had the right bytes.
- 1,200,000 crashes in 800,000 groups. A page of `TOP` took about 4 s, and reports went on meanwhile.
  `GROUPS` and `TOP` over the largest records, and making room by removing 7,900 samples.
- 100,000 uploads that ran out while the server was down. Their places were free in 4 s, though a
  file that was deleted next took 18 s to go. Files that can't be removed didn't hold up the others.
- 50 callers at once with memory full. In one of two runs at 96M, 45 of 3,000 were reset with no
  reply, as an earlier session saw. None of those had been counted, and each was when it came again.
- `data` moved, and `data/dumps` removed, while in use. Uploads then got `ERR busy`.
- Odd values of `--data`, `--patience` and `TOKENS`; pipelined requests with CRLF and a half-closed
  connection; frames that look like HTTP; a slow `FETCH`; and a piece that stops partway.
