# Notes

## Open questions
- **What is the container's exact layout?** SPEC.md names its parts but not its bytes, so README.md
  defines one. If the reporters already write another, src/container.stet has to change to match.
- **Should a new rule reach the dumps that are already stored?** SPEC.md strips "before storage", so
  today it doesn't. A dump that was stored under older rules keeps its notes until it's deleted.
- **Who works out a crash signature?** Today the reporter sends it, and the service only files by it.
- **Can the same secret be in a memory segment?** A process's environment is on its stack too. Rules
  only name notes, so segments are stored as they came.
- **May every engineer see every application?** Today they may, and may change its rules.

## Rules that must always hold
1. A dump is stored only if every range lies inside the file, no two ranges overlap, and each
   table's count matches its entries. Otherwise it's refused, and the first bad entry is named.
2. No note that matches one of the application's rules is stored, even if the rules change while
   the dump is on its way. Its bytes never reach the disk.
3. Every other note, and every memory segment, is stored with its original bytes.
4. A shutdown or a crash during an upload leaves the whole stripped dump and its record, or neither.
5. Only a machine with a live key can upload, and only an engineer can read a dump or set rules.
