import ./samples { SampleNote, dump, note }

fn strip(file: [u8], rules: [Rule], chunk_size: Int = 1_000) -> List<u8> {
  (fresh, head) = Stripper.start(container.read_head(file), rules, 1 << 32) else fail Unsound {}
  var stripper = fresh, stored = head
  for chunk in file.chunks(chunk_size) { stored.append(stripper.push(chunk)) }
  if stripper.refusal() is some(bad) { fail bad }
  stored
}

data Unsound {}

test "a rule strips by owner, by type or by both" {
  (status, auxv) = (note("CORE", 1, "status"), note("CORE", 6, "auxv"))
  (env, lower) = (note("ENV", 6, "TOKEN=1"), note("core", 2, "other"))
  file = dump([status, auxv, env, lower])
  expect strip(file, []) == file
  expect strip(file, [Rule { owner: "CORE" }]) == dump([env, lower])
  expect strip(file, [Rule { owner: "COR" }, Rule { owner: "CORES" }]) == file
  expect strip(file, [Rule { note_type: 6 }]) == dump([status, lower])
  expect strip(file, [Rule { owner: "CORE", note_type: 6 }]) == dump([status, env, lower])
  expect strip(file, [Rule { note_type: 1 }, Rule { note_type: 2 }, Rule { note_type: 6 }])
    == dump([])
}

test "a mask rule strips no note, and masks only segments" {
  notes = [note("CORE", 1, "TOKEN=note")]
  is_reversed = each(true, false)
  file = dump(notes, [copy "TOKEN=abc".bytes], "TOKEN=", is_reversed)
  expect strip(file, [Rule { mask: "TOKEN=" }], each(1, 1_000))
    == dump(notes, [copy "TOKEN=***".bytes], "", is_reversed)
}

test "a file that ends inside a stripped note is still refused" {
  file = dump([note("CORE", 1, "status"), note("ENV", 1, "TOKEN=1")])
  expect strip(file[..file.size - 1], [Rule { owner: "ENV" }]) fails BadEntry {
    entry: :note(1),
    fault: :outside_file,
  }
}

table SampleOwner | text: Str {
  core            | "CORE"
  linux           | "LINUX"
  env             | "ENV"
}

type SampleType = u32 where it < 3
type ChunkSize = Int where 1 <= it <= 300

test "a stripped dump is the one that would have been written without those notes" (
  drawn: List<(SampleOwner, SampleType, List<u8>)>,
  segments: List<List<u8>>,
  is_reversed: Bool,
  chunk_size: ChunkSize,
) {
  notes = drawn.map(((owner, note_type, bytes)) => note(owner.text, note_type, bytes))
  rules = [Rule { owner: "ENV" }, Rule { owner: "CORE", note_type: 1 }, Rule { note_type: 2 }]
  kept = notes.filter(it => (it.owner, it.note_type) is ("CORE", 0) | ("LINUX", 0 | 1))
  file = dump(notes, segments, gap: each("", "padding"), is_reversed: is_reversed)
  stored = strip(file, rules, chunk_size)
  expect stored == dump(kept, segments, is_reversed: is_reversed)

  // A move that takes nothing from a dump has to give the same bytes again.
  expect strip(stored, rules, chunk_size) == stored
}
