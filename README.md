# Crash dump triage

This is a TCP server that counts every crash, and asks only for the parts of its dump that it still lacks. When a bad release crashes thousands of computers, one uploads its whole dump, two more send any small sections that differ, and the rest are counted and sent away.

Crashes with the same innermost functions form a *group*. What the server keeps of one crash's dump is a *sample*, which is *complete* once every section has arrived. Developers list the groups, fetch their samples, and mark their bugs as fixed.

## Running it
Build the server, make a token for a developer named Ann, and start it:

    stet build
    head -c16 /dev/urandom | od -An -tx1 | tr -d ' \n' > token
    TOKENS=ann:$(cat token) tmp/main --listen 127.0.0.1:7000

In a second bash, in the same folder, report a crash whose dump is the five bytes `hello`. The server asks for everything, so upload it:

    exec 3<>/dev/tcp/127.0.0.1/7000
    say() { printf '%s\n%s' "$1" "$2" >&3; read -r reply <&3; echo "$reply"; }
    id=5f1c0e9a7b3d48a2916c0d4e8f7a2b63 hash=$(printf hello | sha256sum | cut -c-64)

    say 'REPORT {"crash":"'$id'","version":"2.0","platform":"linux","stack":["draw+0x1f","main"],"sections":[{"name":"heap","size":5,"sha256":"'$hash'"}]}'
    say "PIECE $id heap 0 5 $hash" hello

Then sign in as Ann on a new connection, find the group's representative sample, and fetch its dump. The last line prints `hello`.

    exec 3<>/dev/tcp/127.0.0.1/7000
    field() { echo "$reply" | sed 's/.*"'$1'":"\([^"]*\)".*/\1/'; }

    say "AUTH $(cat token)"
    say GROUPS
    say "FETCH $(field group) $(field representative) heap 0"
    head -c 5 <&3; echo

[PROTOCOL.md](PROTOCOL.md) describes every request and reply. [NOTES.md](NOTES.md) has the rules for asking for dumps and making room.

`TOKENS` has a `name:token` pair for each developer, with commas between them. The connection isn't encrypted, and dumps hold customers' memory, so put a TLS proxy in front of it on any network that you don't trust.

| Option | Default | What it sets |
|-|-|-|
| `--data` | `data` | The folder for counts and dumps |
| `--allowance` | 8 | How many samples a new group may have, from 0 to 32 |
| `--patience` | `10m` | How long an upload keeps its place without sending a piece |
| `--space-mib` | 102400 | The space for all samples. Leave some of the disk for the counts |
| `--max-dump-mib` | 16384 | The largest dump to ask for |

## Limits
- Anyone who can reach the port may report and upload, and the server can't tell junk from a dump. A stranger can inflate counts, make a fixed bug seem to have returned, fill the space or push out spare samples.
- Junk can also be a group's representative, or its first complete sample, which is never removed to make room. The remedy is to `DELETE` it.
- `GROUPS` can miss a group that grows between pages.
- Restoring an older store leaves newer dumps' files behind in `data/dumps`, unlisted and uncounted.
- A commit's hash that starts with a digit is read as a version's number, so `7f3c2ab` is version 7.
- Frames with only a module and an offset, such as `app.exe+0x1a2b`, put unrelated bugs in one group.
- glibc's and gdb's frames keep their addresses, and so can split one bug into several groups.
- An empty section isn't in a sample's table, and can't be fetched.
- Just as the server's memory fills, it may reset a connection with no reply. The caller then has to send its report again.

## What's proved
`stet prove` proves these things about what the server decides and saves. The proofs trust the libraries for the store, files, SHA-256 and tokens, and say nothing of a request that panics or is stopped.

- **Every crash is counted once,** in its group and under its version and platform, even if its dump is declined. A report gets `OK` only if its crash is counted, and no crash is forgotten. `TOP` ranks a group by the sum of its matching counts.
- **A fixed bug's returns are counted once each,** and a group that has one is never shown as `fixed`. A *stale* crash, of a version from before the fix, gets no new upload. Marking a bug removes no sample.
- **The limits hold.** A group's finished and promised samples never exceed its allowance. Nothing takes the samples' recorded sizes over `--space-mib`, or further over it if it has been lowered. Abandoning an upload frees its place and no other.
- **A group keeps its first complete sample** until a developer deletes it, and `DELETE` takes only the sample that it names. When a group has to give up a sample, the stale one that finished first goes, if it has any besides that first complete sample. A group has a representative just if it has a complete sample, and it's the one that PROTOCOL.md describes.
- **`ALLOW` removes just enough samples,** frees their space and names exactly those. It leaves promised samples and other groups alone, and removes nothing if it gets `ERR taken`.
- **A new upload is only for what's lacking,** by the rule in NOTES.md, or for the small sections of that. A crash is asked for all of it if there's a free place, it fits, and the promise can be saved, unless the crash is stale or already has a sample, an upload or a mismatch. A crash with a mismatch never has another upload.
- **Uploads are checked.** A piece is accepted only if it has its hash, and only once it's synced at its place in the file. A section is accepted just if the bytes that arrived have the hash in its summary, and only the last section finishes a sample. This is proved a piece at a time.
- **The records agree.** A group has as many promised places as uploads, the space in use is what the samples take, and every sample is in its crash's group, which developers can list. A file is removed only after a check that this group no longer has the sample.
- **Only developers see counts and dumps.** Their requests are answered only after `AUTH` with a developer's token. What's decided about a report doesn't depend on other crashes' counts, though its reply tells a little of the samples, as NOTES.md says.

Two rules are checked on every save. One is that samples are judged by their group's current mark. The other is that a changed group can be listed and a changed upload is in its crash's group, since the proof of that doesn't cover an older server's data.

## What's only tested
Everything else is only tested, by `stet test --scripts`. That includes:

- Reading options and requests, and writing replies, the log and the lists with their order and cursors.
- Grouping crashes, comparing versions, and telling a repeat from another crash with the same id.
- Finding room: the order in which groups and their other samples give way, falling back to small sections, and not repeating a search that failed.
- Resuming an upload, noticing an abandoned one, keeping apart two pieces that arrive at once, and removing a sample's file.
- That `FETCH` sends the right bytes and notices a damaged file, which isn't read back until then.
- That an `ALLOW` which fits goes through, leaves counts and marks alone, and is whole or not at all after a kill.
- That counts and dumps survive kills, power failures and a full disk, and that crashes are counted when memory runs out.
- That a caller without a token learns nothing more from its replies. Nothing checks what `ERR bad`, `ERR busy` or a reply's timing gives away.

The scripts in test/ try the built server at its largest, as with 5,000 callers, a 256 MiB upload, too little memory and 50,000 groups.

## The code
| In src/ | What's there |
|-|-|
| main, talk, protocol, rejection | Options and claims on the whole program, each connection's loop, parsing and errors |
| reporting, browsing | The requests of crashed computers, and of developers |
| summary, signature, counts | What a caller says, which group it's in, and the counts with their marks |
| version, ranking | Comparing a version with a fix's, and the order of `TOP` |
| wants, collection | What's lacking of a dump, and one group's samples |
| archive, with its parts offering, room and archive_rules | All samples and uploads, promising a new one, the search for room, and what has to hold |
| upload, running_hash | An upload's progress, and its section's hash so far |
| dump_files, tidying | The samples' files, and the jobs that remove them and end abandoned uploads |
| state | The stored data, and the rules for every change |
