import codec

const env_note = Note {
  owner: copy "ENV".bytes,
  note_type: 7,
  range: Range { offset: 100, size: 3 },
}

const stack = Segment { address: 0x7fff_0000_1000, range: Range { offset: 103, size: 258 } }

// Returns a head of two notes and two segments, with one number in its header replaced.
fn head_with(at: Size, number: u32) -> List<u8> {
  head = write_head([env_note, env_note], [stack, stack])
  concat([head[..at], number.le_bytes(), head[at + 4..]])
}

test "a head is laid out as README.md says" {
  header = "43444d50" + "01000000" + "01000000" + "34000000" + "01000000" + "18000000"
  note = "454e56" + "00".repeat(29) + "07000000" + "6400000000000000" + "0300000000000000"
  segment = "00100000ff7f0000" + "6700000000000000" + "0201000000000000"
  expect codec.hex(write_head([env_note], [stack])) == header + note + segment
}

test "a head reads back as it was written" (drawn: List<Note>, segments: List<Segment>) {
  notes = drawn.map(note => Note { ..note, owner: note.owner.filter(byte => byte != 0) })
  head = write_head(notes, segments)
  expect head_size(head[..header_size]) == head.size
  expect read_head(head) == Head { size: head.size, notes, segments, miscounted: none }
}

test "an owner's name ends at its first NUL, or fills its field" {
  head = write_head(
    ["ENV\0junk", "x".repeat(32)].map(name => Note { ..env_note, owner: copy name.bytes }),
    [],
  )
  expect read_head(head).notes.map(note => note.owner.utf8_lossy()) == ["ENV", "x".repeat(32)]
}

test "a wrong count names the first entry that's missing or spare" {
  expect read_head(head_with(8, 3)).miscounted == :note(2)
  expect read_head(head_with(8, 0xffff_ffff)).miscounted == :note(2)
  expect read_head(head_with(8, 1)).miscounted == :note(1)
  expect read_head(head_with(8, 0)).miscounted == :note(0)
  expect read_head(head_with(12, 103)).miscounted == :note(1)
  expect read_head(head_with(12, 105)).miscounted == :note(2)
  expect read_head(head_with(16, 3)).miscounted == :segment(2)
  expect read_head(head_with(16, 1)).miscounted == :segment(1)
}

test "a file that ends inside a table names the entry that's cut" {
  size = each(24..176)
  cut: EntryId = if size < 128 { :note((size - 24) / 52) } else { :segment((size - 128) / 24) }
  expect read_head(head_with(8, 2)[..size]).miscounted == cut
}

test "a bad header is refused" {
  expect read_head(head_with(8, 2)[..each(0, 4, 23)]) fails :not_a_dump
  expect read_head(head_with(0, 0x464c_457f)) fails :not_a_dump
  expect read_head(head_with(4, 2)) fails :unknown_version
  expect head_size(head_with(12, 65_536 * 52)) == 24 + 65_536 * 52 + 48
  expect head_size(head_with(12, 65_537 * 52)) fails :too_many_entries
  expect head_size(head_with(20, 65_537 * 24)) fails :too_many_entries
}

test "no damage to a header causes a panic" (number: u32, size: u8) {
  head = head_with(each(8, 12, 16, 20), number)
  _ = read_head(head.first_items(Int(size))) catch _ { return }
}
