import ./samples { dump, note }

fn stream_through(file: [u8], chunk_size: Int) -> List<u8> {
  var chunks = file.chunks(chunk_size).map(chunk => copy chunk).reversed(), stored = List<u8>()
  var intake = Intake.start([Rule { owner: "ENV" }], 1 << 32, () => chunks.pop())
  while intake.next(() => chunks.pop()) is some(chunk) { stored.extend(chunk) }
  stored
}

fn refusal_of(file: [u8]) -> Text {
  _ = stream_through(file, each(1, 1_000)) catch e {
    return "{e.status} {e.code} {e.public_message()}"
  }

  "accepted"
}

// The notes are at 152 and 158, and the segment is at 165. Their offsets are at 60, 112 and 136.
fn sample() -> List<u8> {
  dump([note("CORE", 1, "status"), note("ENV", 1, "TOKEN=1")], [copy "stack".bytes])
}

fn sample_with(at: Size, byte: u8) -> List<u8> {
  var file = sample()
  file[at] = byte
  file
}

test "a dump is stripped wherever its chunks end" {
  expect stream_through(sample(), each(1..=170))
    == dump([note("CORE", 1, "status")], [copy "stack".bytes])
}

test "a refusal names the entry and says why" {
  expect refusal_of(sample_with(113, 1))
    == "422 bad_entry notes[1]: its range isn't inside the file"
  expect refusal_of(sample_with(112, 157))
    == "422 bad_entry notes[1]: its range overlaps that of notes[0]"
  expect refusal_of(sample_with(136, 151))
    == "422 bad_entry segments[0]: its range overlaps the header or the tables"
  expect refusal_of(sample_with(8, 3))
    == "422 bad_entry notes[2]: the table's count doesn't match its entries"
}

test "a bad header is refused" {
  expect refusal_of([]).starts_with("422 not_a_dump")
  expect refusal_of(sample_with(4, 2)).starts_with("422 unknown_version")
  expect refusal_of(sample_with(15, 1)).starts_with("413 too_many_entries")
}

test "an entry that's outside the file is named before a later overlap" {
  var file = sample_with(136, 158)
  file[61] = 1
  expect refusal_of(file).contains("notes[0]: its range isn't inside")
}

test "a dump that's cut short anywhere is refused" {
  expect refusal_of(sample()[..each(0..170)]).starts_with("422")
}

type Position = Int where 0 <= it < 170

test "a damaged dump is refused, or else stored as one that needs no more stripping" (
  damage: List<(Position, u8)>,
) {
  var file = sample()
  for (at, byte) in damage.first_items(3) { file[at] = byte }
  stored = stream_through(file, 7) catch e {
    expect e.status is 413 | 422
    return
  }

  expect stream_through(stored, 1_000) == stored
}
