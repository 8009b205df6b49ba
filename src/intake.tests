import ./rooms { Ledger, PoolSize, Rooms }
import ./samples { dump, note }

with Rooms = Ledger()

fn stream_through(file: [u8], chunk_size: Int) -> List<u8> {
  var chunks = file.chunks(chunk_size).map(chunk => copy chunk).reversed(), stored = List<u8>()
  pool = PoolSize { bytes: 1 << 30, kept_free: 0 }
  budget = Budget { party: :rewrites, buffers: pool, tables: pool }
  var intake = Intake.start([Rule { owner: "ENV" }], 1 << 32, budget, () => chunks.pop())
  while intake.next(() => chunks.pop()) is some(chunk) { stored.extend(chunk) }
  stored
}

fn refusal_of(file: [u8]) -> Text { refusal_in_chunks(file, each(1, 1_000)) }

fn refusal_in_chunks(file: [u8], chunk_size: Int) -> Text {
  _ = stream_through(file, chunk_size) catch e { return "{e.status} {e.code} {e.public_message()}" }

  "accepted"
}

// The notes are at 152 and 158, and the segment is at 165. Their offsets are at 60, 112 and 136.
fn sample() -> List<u8> {
  dump([note("CORE", 1, "status"), note("ENV", 1, "TOKEN=1")], [copy "stack".bytes])
}

fn sample_with(at: Size, byte: u8) -> List<u8> {
  var file = sample()
  file[at] = byte
  file
}

test "a dump is stripped wherever its chunks end" {
  expect stream_through(sample(), each(1..=170))
    == dump([note("CORE", 1, "status")], [copy "stack".bytes])
}

test "a refusal names the entry and says why" {
  expect refusal_of(sample_with(113, 1))
    == "422 bad_entry notes[1]: its range isn't inside the file"
  expect refusal_of(sample_with(112, 157))
    == "422 bad_entry notes[1]: its range overlaps that of notes[0]"
  expect refusal_of(sample_with(136, 151))
    == "422 bad_entry segments[0]: its range overlaps the header or the tables"
  expect refusal_of(sample_with(8, 3))
    == "422 bad_entry notes[2]: the table's count doesn't match its entries"
}

test "a bad header is refused" {
  expect refusal_of([]).starts_with("422 not_a_dump")
  expect refusal_of(sample_with(4, 2)).starts_with("422 unknown_version")
  expect refusal_of(sample_with(15, 1)).starts_with("413 too_many_entries")
}

test "an entry that's outside the file is named before a later overlap" {
  var file = sample_with(136, 158)
  file[61] = 1
  expect refusal_of(file).contains("notes[0]: its range isn't inside")
}

test "a dump that's cut short anywhere is refused" {
  expect refusal_of(sample()[..each(0..170)]).starts_with("422")
}

type Position = Int where 0 <= it < 170

test "a damaged dump is refused, or else stored as one that needs no more stripping" (
  damage: List<(Position, u8)>,
) {
  var file = sample()
  for (at, byte) in damage.first_items(3) { file[at] = byte }
  stored = stream_through(file, 7) catch e {
    expect e.status is 413 | 422
    return
  }

  expect stream_through(stored, 1_000) == stored
}

// The slow way to a verdict on a file with a usable header, from README.md and NOTES.md alone. It
// takes one entry at a time, and notes who has each byte.
fn expected_refusal(file: [u8]) -> Text {
  (note_bytes, segment_bytes) = (Int(file.load_le32(12)), Int(file.load_le32(20)))
  head_size = 24 + note_bytes + segment_bytes
  var holders = List.filled(file.size, -1), names = List<Text>(), at = 24
  for (name, count, table_size, entry_size) in [
    ("notes", Int(file.load_le32(8)), note_bytes, 52),
    ("segments", Int(file.load_le32(16)), segment_bytes, 24),
  ] {
    table_end = at + table_size
    var index = 0
    while index < count or at < table_end {
      refusal = "422 bad_entry {name}[{index}]:"
      at += entry_size
      if index >= count or at > table_end or at > file.size {
        return "{refusal} the table's count doesn't match its entries"
      }

      (offset, size) = (file.load_le64(at - 16), file.load_le64(at - 8))
      if i128(offset) + i128(size) > file.size {
        return "{refusal} its range isn't inside the file"
      }

      (from, to) = (Int(offset), Int(offset + size))
      if from < to and from < head_size {
        return "{refusal} its range overlaps the header or the tables"
      }

      if holders[from..to].filter(holder => holder >= 0).min() is some(other) {
        return "{refusal} its range overlaps that of {names[other]}"
      }

      for byte in from..to { holders[byte] = names.size }
      names.push("{name}[{index}]")
      index += 1
    }
  }

  "accepted"
}

fn put_number(edit file: List<u8>, at: Size, number: Int) {
  for i, byte in u32(number).le_bytes() { file[at + i] = byte }
}

test "every small mistake in the counts and the tables' sizes names the model's entry" {
  var whole = dump([note("CORE", 1, "status"), note("ENV", 1, "TOKEN=1")], [[], []])

  // With empty ranges at 0, no entry is at fault before a count is.
  if each(true, false) {
    for at in [60, 68, 112, 120, 136, 160] { put_number(edit whole, at, 0) }
  }

  for note_count in 0..=3 {
    for note_bytes in [0, 51, 52, 103, 104, 105, 156] {
      for segment_count in 0..=3 {
        for segment_bytes in [0, 23, 24, 47, 48, 49, 72] {
          var file = copy whole
          for i, number in [note_count, note_bytes, segment_count, segment_bytes] {
            put_number(edit file, 8 + 4 * i, number)
          }

          for size in [24, 75, 76, 127, 128, 151, 152, 175, 176, file.size] {
            expect refusal_in_chunks(file[..size], 50) == expected_refusal(file[..size])
          }
        }
      }
    }
  }
}

test "every way to place four small ranges names the model's entries" {
  // The head ends at 176, and the file at 180.
  var file = dump([note("CORE", 1, "abcd"), note("ENV", 1, "")], [[], []])
  places = [(175, 2), (176, 1), (177, 1), (176, 3), (177, 0), (179, 1), (179, 2), (181, 0)]
  for choice in 0..places.size.pow(4) {
    for i, at in [60, 112, 136, 160] {
      (offset, size) = places[choice / places.size.pow(i) % places.size]
      put_number(edit file, at, offset)
      put_number(edit file, at + 8, size)
    }

    expect refusal_in_chunks(file, 50) == expected_refusal(file)
  }
}
