# Reviews

## 2027-01-07, at dce6020

### Bugs, worst first
Each was seen on the built server, starting empty.

**1. A module whose name ends in `operator` stays in its functions' names, which can split one bug
into a group for each crash.**
- Input: upload 20 crashes of `1.0` on `linux`, each with `threads` of 900 bytes and a `heap` of
  2 MiB. The stack is `["db-operator!0x7f001234","db-operator!reconcile","db-operator!main"]`, with
  another address in each crash.
- Right answer: one group of 20 crashes, with the functions `reconcile` and `main`, and one request
  for `everything`. README.md says that a function is named without its module, and NOTES.md that
  the module ends at the first `!` outside parentheses and that bare addresses are ignored. With the
  module `db-manager`, that's what happens.
- What it did: it made 20 groups, and asked all 20 callers for `everything`. `GROUPS` shows
  functions such as `db-operator!0x7f001234`. Even with no address, `["db-operator!reconcile"]` and
  `["reconcile"]` are in different groups.

**2. Identical copies of a small section count toward its three different ones.**
- Input, with `--patience 2s`: five crashes of one stack and build, each with `threads` of 900 bytes
  and its own `heap` of 2 MiB.
  1. Report the first. It's asked for everything, and sends nothing.
  2. Upload the second, whose `threads` is X. It's asked for `threads`.
  3. Wait until the first's upload has run out.
  4. Upload the third, whose `threads` is X too. It's asked for everything.
  5. Upload the fourth, whose `threads` is Y.
  6. Report the fifth, whose `threads` is Z.
- Right answer: the fifth is asked for `threads`. NOTES.md says that a small section is wanted until
  there are three *different* copies. The group has two, and five free places.
- What it did: `"want":"nothing"`, and `SAMPLES` lists X, X and Y. The same happens if the first
  crash does upload its dump, and a developer deletes it in step 3.

**3. A malformed cursor is answered as if it were good.**
- Input: with 250 groups, send `GROUPS` with the first page's `next`, less its last three
  characters. Or send `GROUPS x`, `BUILDS group zz` or `TOP {"cursor":"5-"}`.
- Right answer: `ERR bad`, which src/rejection.stet gives for a malformed argument. NOTES.md calls a
  `TOP` cursor malformed unless it's a count, a `-` and an id.
- What it did: each got `OK` and a page. `GROUPS` and `BUILDS` gave the first page again, so a script
  that adds up pages would count it twice with no warning.

### For the owner to decide
README.md or NOTES.md allows each of these. I tried them, and they could hurt a user.
- **Seven lines from a stranger remove every spare sample.** With default options and three groups
  of three samples, I reported six dumps of 16 GiB and one of just under 4 GiB, and sent no piece.
  Each group was left with only its first complete sample, and the other files were deleted. A real
  new crash was then declined. Should samples go before any of the new dump has arrived?
- **Promises can keep `ALLOW` from lowering anything.** In a group with one sample, a stranger
  reported seven made-up versions and sent nothing. `ALLOW group 7` and `ALLOW group 2` then got
  `ERR taken`, and a new release's dump was declined. Should `ALLOW` be able to take back a promise?
- **`ALLOW group 0` gets `ERR taken` if the group has a complete sample.** This is NOTES.md's open
  question. README.md's way around it takes three steps, and a new crash can take the place between
  the last two.
- **Junk can keep out a real dump, or outlast one.** After a whole dump with a `heap` of one byte,
  that build's real `heap` was declined. With real dumps of `1.0` and `2.0`, and then one byte of
  `9.9`, `ALLOW group 2` removed the only dump of `2.0`, and the junk was the representative.
- **A large dump is declined if the spare samples are spread thinly.** With a full archive of 3,000
  groups that had 2 MiB each to spare, a new group's first dump of 2,001 MiB was declined, since the
  search stops at 1,000 groups.
- **Unrelated bugs can share a group.** Two stacks that differed only below five frames of Rust's
  panic handlers, which aren't on the list, were one group. So were `["push!(a)","main"]` and
  `["pop!(a)","main"]`, since `push` and `pop` are taken for modules.
- **A beta from before a fix makes its group `returned`,** as `2.10.0-beta` did after `FIXED` at `2.10`.
- **A damaged file goes unnoticed until it's fetched.** One that was overwritten during its upload
  still got `"is_done":true`, and became the first complete sample. `FETCH` of a file that's gone gets
  `ERR busy`, which tells the developer to try again later.
- **With memory full, `ALLOW` may not work in one step.** At `STET_MEMORY=96M`, lowering 8 to 2 got
  `ERR busy` and changed nothing, while lowering another group from 8 to 7 worked.

### What else I tried, and found right
- Six callers and two developers at once for a minute, with `ALLOW`, `FIXED`, `REOPEN`, abandoned
  uploads, little space and 32 kills. All 2,229 crashes were counted once, and no allowance was
  exceeded. Each of the 832 samples that `ALLOW` named was named once, logged and gone, and the files
  that were left were just the listed samples, with the right hashes.
- Thirty `ALLOW`s in a row that removed 31 samples each, and odd numbers and group ids.
- A dump of 4,200 MiB, fetched from near its end, and fetched whole while it was deleted.
- Frames and stacks as long as a line allows, odd JSON, paging through builds with NULs, quotes and
  newlines in their names, and a cursor after a restart.
- An upload that ran out while the server was down, and 2,500 reports and a restart with memory full.
- Dump files that were changed or cut short, whose `FETCH` never delivered a whole wrong section.
- A second server on the same folder, which is refused. A `data` that's a link works, and a
  `data/dumps` that links outside it is refused at the start.
- The store's journal cut in half. After a clean stop the server refuses to start. After a kill it
  takes that for a torn write, logs it, and goes on with the counts that are left.
