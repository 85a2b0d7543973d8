# Notes

## Open questions
- **Who may report a crash?** The spec doesn't say, and a secret that ships to every customer isn't
  one. So anyone who can reach the port may report and upload, and only developers need a token.
- **What is a "complete sample"?** Here it's a finished upload of every section of one dump. A dump
  that's only promised doesn't count, since it may never arrive.
- **Is the allowance for a group, or for each of its versions and platforms?** Here it's for the
  whole group, as the spec words it.

## Rules that must always hold
1. Every crash is counted once, whether or not its dump is wanted, and however often it's reported.
2. A group's finished and promised samples never exceed its allowance.
3. An abandoned upload frees its place.
4. Making room never removes a group's only complete sample.
5. Nobody is asked to upload what the collection already has for that version and platform.
6. A dump that a developer gets is the one that was described, byte for byte, and a piece that was
   confirmed never has to be sent again while its upload lasts.
7. Only developers see counts and dumps.
