# Notes

## Rules that must always hold
1. **What's stored is sound.** A dump is stored only if every range lies inside the file, no two
   ranges overlap, and each table's count matches its entries. Otherwise it's refused, and the first
   bad entry is named.
2. **What a rule keeps out** is each note that it matches, and each unmasked byte that it covers.
   - An upload stores none of that, even if the rules change while the dump is on its way.
   - None of it reaches the disk if it arrives after the rule is set. What arrived before may stay,
     unencrypted, in the unfinished file until more arrives, the upload times out, or the next
     start.
   - No download that begins after the rule is set gives any of it, for as long as the rule stands.
3. **Only the current rules change a dump,** whether it's being uploaded or is already stored. It
   loses the notes that they match, the bytes that they cover are masked, and every other note and
   segment's byte stays as it was uploaded. In a move, those are both applications' rules, and a
   move without `"strip": true` never changes a byte.
4. **No crash leaves half a dump or a spare file.** A dump is under exactly one application at every
   moment. A shutdown or a crash during an upload, a repeat, a strip or a move leaves things as they
   were before it, or else the whole new file and its record. No other file of it is left after the
   next start. If the server keeps running, none is left a minute after the request has ended,
   however it ended.
5. **Only a machine with a live key can upload,** and only an engineer can read a dump, move one or
   set rules.
6. **The second port sends only the file that a ticket was issued for.** Only the server's own
   reading issues tickets, and no other route uses that port.
7. **Engineers are never shut out.** However many dumps have been uploaded, an engineer can log in,
   set a rule and delete a dump, given the memory that README.md asks for.

## Other rules

### Access
- Every engineer may see every application, and change its rules.
- A machine's key can upload for any application, and outlasts the engineer who made it.
- A download may go on for up to 30 s after its engineer is removed.

### An application's rules
- An upload for an application that has no rules yet gets 404, so that a misspelled name can't store
  a dump unstripped. An empty list of rules counts, and strips nothing.
- An owner's name ends at its first NUL, and a rule has to match it exactly, case included.
- A covered byte is masked even if it's part of another prefix, so the rules' order doesn't matter.
- `bytes_masked` leaves out a byte that was already `*`. It's 0 for a dump from before there were
  mask rules.

### Uploads
- Segments' ranges are checked like the notes', and come after them when the first bad entry is
  chosen. Of two entries that overlap, the later one is bad.
- An empty range overlaps nothing, but its offset can't be past the end of the file.
- A header that gives a table more than the largest size gets 413, whatever its count is, and no
  entry is named.
- Bytes that are in no note and no segment aren't stored.
- If the rules change during an upload, no more of it is written. It gets 409 `rules_changed` when
  more of its body arrives, or 408 after 60 s of silence, and has to be sent again.
- An upload with the same application, machine, build, signature and stripped, masked bytes as a
  stored dump is a repeat. It gets 200 and that dump's record, with the counts that it had, where a
  new one gets 201. So a dump that's held back has no repeat, since the same upload now loses more.
- A repeat's file takes the stored one's place, which mends a file that's damaged or gone. In the
  record, only `rules_version` changes, to the current one.
- Two dumps that become alike, by stripping or by a move, both stay. A repeat gets the record of the
  one that was uploaded first, and mends only that one.

### Lists and downloads
- In the query of a list of dumps, a name's case counts, a filter that's given twice gets 400, and
  one with no `=` is empty. An empty `from` means the first page, and a spare `&` is ignored.
- A dump that's held back is still listed, shown and deletable, and a resumed download of it gets
  409 too. If its tables can't be read, or it's damaged before its first byte to mask, it gets 503
  and not 409.
- A download that's already being sent may finish, though a new rule, a repeat or a move comes
  meanwhile.

### Stripping again, and moving
- A dump that's stripped again or moved is still listed by when it was uploaded. `rules_version`
  becomes its application's current one, `size`, `sha256` and `notes_kept` describe the new file,
  and `notes_stripped` and `bytes_masked` count all that went since the upload. A strip with nothing
  to take keeps the dump's file.
- Stripping again gets 404 if the dump is unknown or is deleted meanwhile, or else 409
  `rules_changed` if the rules change meanwhile, or else 503 if any of the file is damaged. It's
  given up after 24 hours.
- A move gets 400 for a missing or malformed `to`, a `strip` that isn't a boolean or any other name
  in its body, or else 404 if the dump is unknown, or else 404 `unknown_app` if `to` is. After that
  it's refused as stripping again is, where a dump that's moved away counts as deleted, and either
  application's rules count. With no room, it's refused as an upload to the new application would
  be. No refusal of a strip or a move changes anything.
- A move gets 409 `would_strip` when it reaches the first thing that it would take, so damage or a
  full disk that it meets sooner gets its own refusal.
- After a move, only the new application's rules, repeats and limits apply to a dump, and its id
  gets 404 under the old one.
- Moving a dump to where it already is gets 200 and changes nothing. Its file isn't read, so that
  goes for one that's damaged or held back too.

### Limits
- An upload can have 4 GiB, and each table 65,536 entries. An application can have 200 rules,
  counting its masks, and store 1 TiB in a million dumps. A machine can have 100 keys.
- The body that sets an application's rules can have 256 KiB, which is room for 200 of any masks.
- A build or a signature has 1 to 1,000 bytes. The name of an application or a machine has 1 to 100
  ASCII letters, digits, dots, hyphens and underscores, and its case counts.
- Dumps are kept until an engineer deletes them. An application can't be deleted.
- A machine has no quota, so one that fills the records' share of memory stops every application's
  new dumps. Repeats, strips and moves add no record, so they still work.
- Each machine's uploads wait for memory in order, as do all downloads, and all strips and moves. A
  strip or a move whose rules change as it waits gets 409 `rules_changed`, and so may an upload. A
  download, a strip or a move may get 503 if it has waited for over 10 minutes.
- While the disk refuses writes or deletions, a leftover file stays, and it's tried again every
  10 s. It's never listed.
