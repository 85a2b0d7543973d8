# Notes
These are the rules that must always hold, and then the others that SPEC.md, README.md and PROTOCOL.md don't give.

## Rules that must always hold
1. Every crash is counted once, whether or not its dump is wanted and however often it's reported,
   and is never moved to another group. That goes for the returns since a group's mark too, so a
   group with a return is never shown as `fixed`.
2. A group's finished and promised samples never exceed its allowance, and no promise takes the
   samples over the limit on space.
3. An abandoned upload frees its place.
4. Only a developer's `DELETE` of it removes a group's first complete sample, so making room never
   removes its only one. The first is the one that finished earliest, of the complete samples that
   the group now has.
5. Once a group has a whole dump of a build, no new upload is promised for a section that it already
   has of that build. Identical copies of a small section never keep a different one from being
   wanted.
6. A crash that's stale, or whose upload ended in `ERR mismatch`, is never promised a new upload.
7. A dump that a developer gets is the one that was described, byte for byte, and a piece that was
   confirmed never has to be sent again while its upload lasts.
8. Every sample belongs to a group that developers can list, and its file is never removed while
   it's finished or promised.
9. Only developers see counts and dumps.
10. Known handlers, and a frame's offset and compiler's suffixes, never change which group a new
    crash joins, wherever they stand and however many handlers there are. PROTOCOL.md lists them.
11. An `ALLOW` happens whole or not at all, even if the server is killed, and one that's refused
    changes nothing. It removes no more samples than it needs to, and its reply names exactly those.
12. Each `crashes` in `TOP` is the sum of that group's matching counts in `BUILDS`.
13. A malformed cursor never gets a page.

## What a caller without a token can learn
- A report's reply shows whether its group has a whole dump of that build, whether it has enough
  copies of a section, and whether there's room.
- By reporting a section's name, size and hash, a caller can confirm a guess at all of its bytes,
  which matters if a section is short and secret.
- A reply shows whether a crash's id is known, and its timing may hint at whether a group is.
- By trying versions, a caller can find a group's mark, but not its returns.

## Frames
- A module's name ends at the first `!` that isn't inside parentheses, so `check(!a)` has no module
  and `app (x86)!abort` is a handler. A `(` that's never closed encloses nothing, so
  `Helper (Re!draw` is `draw`. A `!` with no name after it is part of the name, as in `save!`.
- The exception for a `!` after `operator` never hides a handler, even in `db-operator! abort`.
- Spaces around a handler's name make no difference, as in `abort ()`, and nor does an offset just
  before its `(`, as in `abort + 180 (abort.c:118)`. A `(` in a module's name isn't that one, so
  `raise(1).dll!draw` isn't a handler.

## Asking
- Everything is asked for until the group has a whole dump of that build, finished or promised.
- After that, a section of up to 1 MiB is wanted until there are three different copies with its
  name, and a larger one only if there's none. Copies are the same if their sizes and hashes are,
  whether finished or promised. An empty section is never asked for.
- If that doesn't fit, just the small sections that are lacking are asked for, if those fit.
- The allowance is for the whole group, and not for each build. A group keeps the one that it had at
  its first promise, until `ALLOW` changes it.
- A crash has one sample at most. One that was declined, or whose sample has been removed, is
  considered afresh if it's reported again.
- If a promise can't be saved, or making room for it runs out of memory, nothing is removed and the
  dump is declined.

## Uploads
- An upload's sections are fixed when it's promised, even if one arrives from someone else
  meanwhile. It goes on and resumes even if a mark then makes its crash stale.
- Only an accepted piece renews an upload's time. Reporting again doesn't, and the time runs on
  while the server is down. An upload that ran out starts from nothing if it's asked for again.
- An older server kept no record of a mismatch, so such a crash can be asked once more.
- An upload whose file is gone or cut short ends at its next piece, which gets `ERR unwanted`.
- A finished sample whose file is damaged or gone stays listed until a developer deletes it. Until
  then no replacement is asked for, and it may be the one that making room keeps.

## Making room
- Each sample counts for at least 1 MiB of the space, from when it's promised. A removed sample's
  file is deleted a moment later. Lowering `--space-mib` removes nothing until room is next needed.
- A report removes samples, for a place or for space, only for a build's first whole dump, and only
  if it then fits. They go when it's promised, and don't come back if it's abandoned. A promise is
  never taken back to make room.
- Stale samples go first, however young they are, and then partial ones. Next is a complete one, if
  another of its build has all of its kinds of section. Any other complete one stays until a day
  after it was asked for. Within each of those, the one that finished first goes first.
- `ALLOW` removes samples in the same order. None has to be a day old, and being so doesn't make one
  go sooner.
- For space, every group's stale samples go before any other sample. In each of those two rounds,
  the groups with the most to spare, stale or not, give first.
- The search stops after 1,000 groups, or once it has taken 8,000 samples, or once the groups that
  gave had 100,000 sections between them. Both rounds share those limits, and a group counts once.
- For ten seconds after a search fails, there's no search for more than that one could have freed,
  unless `FIXED` meanwhile leaves a group with a stale sample that may go.
- A search is long if it goes past 8 groups or 1,000 sections. Reports that need one take turns, and
  other reports don't wait for a turn. If a long search runs out of memory, or its plan can't be
  saved, it counts as one that failed, and could have freed half of what it needed.
