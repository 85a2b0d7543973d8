# Notes

## Open questions
None.

## Rules that must always hold
1. Every crash is counted once, whether or not its dump is wanted, and however often it's reported.
2. A group's finished and promised samples never exceed its allowance.
3. An abandoned upload frees its place.
4. Making room never removes a group's first complete sample, and so never its only one. The first
   is the one that finished earliest, of the complete samples that the group now has. Nothing that a
   caller without a token sends can remove it. Only a developer's `DELETE` of that sample can.
5. Once a group has a whole dump of a version and platform, no new upload is promised for a section
   that it already has for them. An upload's sections are fixed when it's promised, even if one
   arrives from someone else meanwhile.
6. A dump that a developer gets is the one that was described, byte for byte, and a piece that was
   confirmed never has to be sent again while its upload lasts.
7. Only developers see counts and dumps.
8. No crash that's already counted is moved or counted again, and every sample belongs to a group
   that developers can list.
9. Known handlers, wherever they stand in a stack and however many there are, never change which
   group a new crash joins.
10. A sample's file is never removed while the sample is finished or promised.
11. No promise takes the samples over the limit on space.
12. A frame's offset and compiler's suffixes, in the forms that PROTOCOL.md lists, never change which
    group a new crash joins.
13. `returns` counts every return since the mark exactly once, however often it's reported, and even
    if its dump is declined. So a group with a return is never shown as `fixed`.
14. A stale crash is never promised a new upload.
15. Each `crashes` in `TOP` is the sum of that group's matching counts in `BUILDS`.
16. An `ALLOW` happens whole or not at all, even if the server is killed. One that's refused changes
    nothing.
17. `ALLOW` removes no more samples than it needs to, and its reply names exactly those that it
    removed.
18. A crash whose upload ended in `ERR mismatch` is never promised another.
19. Identical copies of a small section never keep a different one from being wanted.
20. A malformed cursor never gets a page.

## Access
- Anyone who can reach the port may report and upload, and only developers need a token. So a
  hostile caller could inflate counts, fill the space with junk, or push out spare samples.
- Rule 7 has a limit: asking only for what's lacking tells a caller without a token something of the
  samples. A report's reply shows whether its group has a whole dump of that build, whether it has
  enough copies of a section, and whether there's room. By reporting a section's name, size and
  hash, a caller can confirm a guess at all of its bytes, which matters if a section is short and
  secret. A reply also shows whether a crash's id is known, and its timing may hint at whether a
  group is. By trying versions, a caller can also find a group's mark, but not its returns.
- A developer may delete a group's first complete sample, even if it's the only one, since that
  isn't making room. The next earliest is then the first.

## Grouping
- Crashes are similar if they have the same five innermost functions, in the same order, whatever
  their build. A function counts once, and only the first 256 bytes of its name matter.
- Module prefixes (`app.exe!`) are ignored. So are bare addresses, and the endings and handlers that
  PROTOCOL.md lists. Crashes with no other frame share one group.
- A module's name ends at the first `!` that isn't inside parentheses, so `check(!a)` has no module.
  A `(` that's never closed encloses nothing, so `Helper (Re!draw` is `draw`. PROTOCOL.md has the
  exception for a `!` after `operator`, which never hides a handler, even in `db-operator! abort`.
- Spaces around a handler's name make no difference, as in `abort ()`. Parentheses in a module's
  name aren't the frame's first `(`, so `app (x86)!abort` is a handler and `raise(1).dll!draw` isn't.
  An offset just before that `(` is ignored too, so `abort + 180 (abort.c:118)` is a handler.
- Builds are told apart by the exact spelling of their versions and platforms. Only a mark compares
  versions by their numbers.
- A crash's id is remembered for good. A different summary with that id is refused, and not counted.

## Marks
- In a marked group, on every platform, a crash or sample whose version's number is below the mark's
  is stale. A crash whose number is the mark's or above is a return, if it's first counted after the
  mark was set. A version with no number is neither.
- Marking again, even with the same version, starts from no returns.
- `FIXED` and `REOPEN` change no count of crashes, remove no sample, and don't settle an allowance.
- Anyone can report a crash, so a stranger's made-up one can make a group `returned`.

## Ranking
- A filter is malformed if it has a `null`, a repeated field, or a `cursor` that isn't a count, a
  `-` and an id of 32 lower-case hex digits, as `next` is.
- Each page is ranked afresh, so a group whose count or state changes between pages may be missed.

## Asking
- A stale crash is counted and asked for nothing. An upload that it was promised earlier goes on and
  resumes, but doesn't start again if it runs out. The rest of this section is about other crashes.
- A complete sample is a finished upload of every section of one dump. A promised one doesn't count.
- The allowance is for the whole group, and not for each of its versions and platforms.
- Everything is asked for until the group has a whole dump of that build, finished or promised.
- After that, a section of up to 1 MiB is wanted until there are three different copies with its
  name, and a larger one only if there's none. Copies are the same if their sizes and hashes are,
  whether finished or promised. An empty section is never asked for.
- If that doesn't fit, just the small sections that are lacking are asked for, if those fit.
- A crash has one sample at most. One that was declined, or whose sample has been removed, is
  considered afresh if it's reported again, unless it has had a mismatch.
- If a promise can't be saved, as when memory is full, the dump is declined and its crash is counted.

## Uploads
- Only an accepted piece renews an upload's time. Reporting again doesn't, and the time runs on
  while the server is down. An upload that ran out starts from nothing if it's asked for again.
- A section that arrives with another hash than its summary gave ends the whole upload, with
  `ERR mismatch`. That's remembered for good, but an older server kept no record of one.
- An upload whose file is gone or cut short ends at its next piece, which gets `ERR unwanted`.
- A finished sample whose file is damaged or gone stays listed until a developer deletes it. Until
  then no replacement is asked for, and it may be the one that making room keeps.
- A connection is closed after a minute of silence, or if one request takes ten minutes to arrive.

## Making room
- A report removes samples only for a build's first whole dump, and only if it then fits. They go
  when it's promised, and don't come back if it's abandoned. A promise is never taken back to make
  room.
- Any finished sample but the group's first complete one may go, for a place or for space. If they
  aren't enough, the dump is treated like any that doesn't fit.
- Stale samples go first, however young they are, and then partial ones. Next is a complete one, if
  another of its build has all of its kinds of section. Any other complete one stays until a day
  after it was asked for. Within each of those, the one that finished first goes first.
- For space, every group's stale samples go before any other sample. In each of those two rounds,
  the groups with the most to spare, stale or not, give first.
- The search stops after 1,000 groups, or once it has taken 8,000 samples, or once the groups that
  gave had 100,000 sections between them. Both rounds share those limits, and a group counts once.
- For ten seconds after a search fails, there's no search for more than that one could have freed,
  unless `FIXED` meanwhile leaves a group with a stale sample that may go.
- If making room for a dump runs out of memory, nothing is removed and the dump is declined. Its
  crash is still counted.
- A search is long if it goes past 8 groups or 1,000 sections. Reports that need one take turns, and
  other reports don't wait for a turn. If a long search runs out of memory, or its plan can't be
  saved, it counts as one that failed, and could have freed half of what it needed.
- Each sample counts for at least 1 MiB of the space, from when it's promised. A removed sample's
  file is deleted a moment later.
- A group keeps the allowance that it had at its first promise, until `ALLOW` changes it.
- `ALLOW` with a number below the places that are taken removes the group's finished samples in the
  order above, until the rest fit. None has to be a day old, and being so doesn't make one go sooner.
- `ALLOW` gets `ERR taken` if the group's promised samples and its first complete one don't fit. Only
  `DELETE` takes that one, so `ALLOW group 0` is refused while the group has it.
- When memory is full, an `ALLOW` that removes samples uses the store's small reserve, as `DELETE`
  does. If it removes more than two or so, it may get `ERR busy`, so then lower it in steps.
- If the disk fails so that an `ALLOW` may or may not have been saved, the connection closes with no
  reply, since `ERR busy` would be a refusal. `SAMPLES` shows what happened.
- Lowering `--space-mib` removes nothing until room is next needed.
