# Notes

## Rules that must always hold
1. A dump is stored only if every range lies inside the file, no two ranges overlap, and each
   table's count matches its entries. Otherwise it's refused, and the first bad entry is named.
2. An upload stores no note that matches one of the application's rules, even if they change while
   the dump is on its way. Its bytes don't reach the disk if they arrive after the rule is set.
   Those that arrived before may stay, unencrypted, in the unfinished file until more arrives, the
   upload times out, or the next start.
3. Every other note, and every segment's byte that no mask rule has covered, is stored as it was
   uploaded.
4. A shutdown or a crash during an upload leaves the whole stripped dump and its record, or neither.
5. Only a machine with a live key can upload, and only an engineer can read a dump, move one or
   set rules.
6. No download that begins after a rule is set gives a note that matches it, for as long as the rule
   stands.
7. A shutdown or a crash while a file is replaced leaves the old file and record, or the new ones,
   and no spare file after the next start.
8. A stored dump changes only by the current rules: it loses the notes that they match, and the
   bytes that they cover are masked. In a move, those are both applications' rules.
9. A covered byte that arrives after its rule is set never reaches the disk unmasked. No download
   that begins after the rule is set gives one unmasked, for as long as the rule stands.
10. A dump is under exactly one application at every moment. A shutdown or a crash during a move
    leaves it whole under the old one or the new one, and no spare file after the next start.
11. The second port sends only the file that a ticket was issued for. Only the server's own reading
    issues tickets, and no other route uses that port.
12. A move without `"strip": true` never changes a byte of a dump.
13. However many dumps have been uploaded, an engineer can log in, set a rule and delete a dump,
    given the memory that README.md asks for.
14. Within a minute of an upload, a strip or a move ending, however it ends, a running server has no
    file left of it but the stored dump's.

## Other rules
- The layout in README.md is the format. The reporter supplies the crash signature, and the service
  only files by it.
- In the query of a list of dumps, a name's case counts, and a filter with no `=` is empty. An empty
  `from` means the first page, and a spare `&` is ignored.
- Every engineer may see every application, and change its rules.
- An upload for an application that has no rules yet gets 404, so that a misspelled name can't store
  a dump unstripped. An empty list of rules counts, and strips nothing.
- If the rules change during an upload, no more of it is written, and what was is deleted when
  more of its body arrives, or after 60 s of silence. It gets 409 `rules_changed` (or 408 if
  it was silent), and has to be sent again.
- An owner's name ends at its first NUL, and a rule has to match it exactly, case included.
- A mask rule has a prefix of 3 to 100 bytes, with no NUL and no `*`, and has no owner or type. It
  counts toward the 200 rules, and a change of it is a change of the rules like any other.
- Wherever a prefix occurs in a segment, byte for byte, it covers every byte after it, up to the
  next NUL or the segment's end. Each is stored as `*`, even if it's part of another prefix. Each
  segment is searched by itself, and notes are never masked. The rules' order doesn't matter.
- `bytes_masked` is how many bytes masking has changed since the upload, so a byte that was already
  `*` doesn't count. It's 0 for a dump from before there were mask rules. Removing a rule brings no
  masked byte back.
- Segments' ranges are checked like the notes', and come after them when the first bad entry is
  chosen. Of two entries that overlap, the later one is bad.
- An empty range overlaps nothing, but its offset can't be past the end of the file.
- If a count is wrong, the bad entry is the first one that's missing or spare.
- A header that gives a table more than the largest size gets 413, whatever its count is, and no
  entry is named.
- Bytes that are in no note and no segment aren't stored.
- An upload with the same application, machine, build, signature and stripped, masked bytes as a
  stored dump is a repeat. It gets 200 and that dump's record, with the counts that it had, where a
  new one gets 201.
- A dump whose file is damaged anywhere, or is gone, gets 503. A repeat mends it, since its file
  always takes the stored one's place. The record stays as it was, but for `rules_version`, which
  becomes the current one. A download that's under way goes on, and one that's resumed afterwards
  gets the whole file.
- A dump that's held back has no repeat, since the same upload now loses more and is a new dump. If
  its tables can't be read, or it's damaged before its first byte to mask, it gets 503 and not 409.
- What a crash leaves of an upload is never listed, and is deleted at the next start. While the disk
  refuses writes or deletions, a leftover file stays, and it's tried again every 10 s.
- A machine's key can upload for any application, and outlasts the engineer who made it.
- A machine has no quota. If one fills the records' share of memory, every application's uploads get
  507 until some dumps are deleted. Repeats, strips and moves add no record, so they still work.
- A request that there's no memory for yet waits. Each machine's uploads wait in order, as do all
  downloads, and all strips and moves. A strip or a move whose rules change as it waits gets 409
  `rules_changed`, and so may an upload. A download, a strip or a move may get 503 if it has waited
  for over 10 minutes.
- While a stored dump has a note that matches a current rule, or a byte that one would change, its
  download, whole or resumed, gets 409 `needs_stripping`. It's still listed, shown and deletable.
  Setting rules changes no stored dump, so removing the rule frees it. A download that was already
  being sent when the rule was set may finish.
- While an application has a mask rule, each download of a dump under older rules waits until the
  dump has been searched. Stripping it again ends that.
- Stripping a dump again keeps its id, build, signature, machine, `received_at` and place in lists.
  `rules_version` becomes the current one, `size`, `sha256` and `notes_kept` describe the new file,
  and `notes_stripped` and `bytes_masked` count all that went since the upload. The old file is
  deleted. If nothing is to change, the dump keeps its file, and only `rules_version` can change.
- Stripping again gets 404 if the dump is unknown or is deleted meanwhile, or else 409
  `rules_changed` if the rules change meanwhile, or else 503 if any of the file is damaged. None of
  those changes a dump. It's given up after 24 hours.
- A dump that's moved keeps its id, build, signature, machine and `received_at`, and is listed by
  when it was uploaded. Its record changes as if it were stripped again, and `rules_version` becomes
  the new application's. From then on only that one's rules, repeats and limits apply to it, and
  its id gets 404 under the old one. A download that's under way goes on.
- A move gets 400 for a missing or malformed `to`, or a `strip` that isn't a boolean, or else 404 if
  the dump is unknown, or else 404 `unknown_app` if `to` is. After that it's refused as stripping
  again is, where a dump that's moved away counts as deleted, and either application's rules count.
  With no room, it's refused as an upload to the new application would be. No refusal changes
  anything.
- A move gets 409 `would_strip` when it reaches the first thing that it would take, so damage or a
  full disk that it meets sooner gets its own refusal. `"strip": false` is the same as none.
- Moving a dump to where it already is gets 200 and changes nothing. Its file isn't read, so that
  goes for one that's damaged or held back too.
- Two dumps that become alike, by stripping or by a move, both stay. A repeat gets the record of the
  one that was uploaded first, and mends only that one. If the other's file is damaged, it gets 503
  until it's deleted.
- A download may go on for up to 30 s after its engineer is removed.
- Dumps are kept until an engineer deletes them. An application can't be deleted.
- An upload can have 4 GiB, and each table 65,536 entries. An application can have 200 rules, and
  store 1 TiB in a million dumps. A machine can have 100 keys.
- The body that sets an application's rules can have 256 KiB, which is room for 200 of any masks.
- A build or a signature has 1 to 1,000 bytes. The name of an application or a machine has 1 to 100
  ASCII letters, digits, dots, hyphens and underscores.
