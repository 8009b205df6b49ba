// Reads and writes a dump's head, which is its header and its two tables. README.md has the layout.
import ./ranges { Range }

const magic = "CDMP"
const version: u32 = 1

pub const header_size = 24
const owner_size = 32
const note_entry_size = 52
const segment_entry_size = 24

// A head is held in memory, so each table has a limit. Linux gives a process fewer mappings.
pub const max_entries = 65_536

pub type OwnerName = List<u8> where it.size <= owner_size

pub data Note { owner: OwnerName, note_type: u32, range: Range }
pub data Segment { address: u64, range: Range }

// An entry, by its place in its table, counting from 0.
pub type EntryId = note(Int) | segment(Int)

// What a head says, before any range has been checked. `size` is the size that it gives itself.
//
// If a table's count doesn't match its entries, `miscounted` is the first one that's missing or
// spare, and the lists have only the entries that come before it.
pub data Head { size: Size, notes: List<Note>, segments: List<Segment>, miscounted: EntryId? }

// Returns the notes' ranges, and then the segments'.
pub fn Head.ranges(self) -> List<Range> {
  @notes.map(note => note.range) + @segments.map(segment => segment.range)
}

pub type BadHeader = not_a_dump | unknown_version | too_many_entries

// Whether `file` begins with a header that counts these entries, and tables that hold them. This
// restates README.md's layout, so that the reader and the writer can both be held to it.
pub spec fn has_tables(file: [u8], notes: [Note], segments: [Segment]) -> Bool {
  segments_at = 24 + 52 * notes.size
  file.size >= segments_at + 24 * segments.size
    and has_header(file, notes.size, segments.size)
    and (every i, note in notes { has_note(file, 24 + 52 * i, note) })
    and every i, segment in segments { has_segment(file, segments_at + 24 * i, segment) }
}

spec fn has_header(file: [u8], note_count: Int, segment_count: Int) -> Bool {
  file.size >= 24
    and file.starts_with("CDMP")
    and file.load_le32(4) == 1
    and file.load_le32(8) == note_count
    and file.load_le32(12) == 52 * note_count
    and file.load_le32(16) == segment_count
    and file.load_le32(20) == 24 * segment_count
}

spec fn has_note(file: [u8], at: Int, note: Note) -> Bool {
  0 <= at <= file.size - 52
    and (every k, byte in note.owner { file[at + k] == byte })
    and (note.owner.size == 32 or file[at + note.owner.size] == 0)
    and file.load_le32(at + 32) == note.note_type
    and file.load_le64(at + 36) == note.range.offset
    and file.load_le64(at + 44) == note.range.size
}

spec fn has_segment(file: [u8], at: Int, segment: Segment) -> Bool {
  0 <= at <= file.size - 24
    and file.load_le64(at) == segment.address
    and file.load_le64(at + 8) == segment.range.offset
    and file.load_le64(at + 16) == segment.range.size
}

// Whether the file begins with a header of this version, whose tables are within the limit.
pub spec fn has_usable_header(file: [u8]) -> Bool {
  file.size >= 24
    and file.starts_with("CDMP")
    and file.load_le32(4) == 1
    and file.load_le32(12) <= 52 * 65_536
    and file.load_le32(20) <= 24 * 65_536
}

// A table as the header gives it. `room` is how much of the file is left where it begins.
spec data GivenTable { count: Int, size: Int, entry_size: Int, room: Int }

// An entry is missing if it's counted but isn't all there, and spare if some of it is in the table
// but it isn't counted.
spec fn GivenTable.is_missing_or_spare(self, index: Int) -> Bool {
  if index < @count {
    (index + 1) * @entry_size > min(@size, @room)
  } else {
    index * @entry_size < @size
  }
}

// Whether `count` entries are all that come before the first that's missing or spare, if any is.
spec fn GivenTable.has_good_entries(self, count: Int) -> Bool {
  count <= @count
    and count * @entry_size <= min(@size, @room)
    and (count == @count or @is_missing_or_spare(count))
}

// Whether `head` is what the file says.
pub spec fn is_head_of(head: Head, file: [u8]) -> Bool {
  if not has_usable_header(file) { return false }

  segments_at = 24 + Int(file.load_le32(12))
  note_table = GivenTable {
    count: file.load_le32(8),
    size: file.load_le32(12),
    entry_size: 52,
    room: file.size - 24,
  }

  segment_table = GivenTable {
    count: file.load_le32(16),
    size: file.load_le32(20),
    entry_size: 24,
    room: file.size - segments_at,
  }

  head.size == segments_at + segment_table.size
    and (every i, note in head.notes {
      has_note(file, 24 + 52 * i, note) and not note.owner.has(0)
    })
    and (every i, segment in head.segments { has_segment(file, segments_at + 24 * i, segment) })
    and note_table.has_good_entries(head.notes.size)
    and if note_table.is_missing_or_spare(head.notes.size) {
      head.segments.is_empty() and head.miscounted is some(:note(i)) and i == head.notes.size
    } else {
      segment_table.has_good_entries(head.segments.size)
        and if segment_table.is_missing_or_spare(head.segments.size) {
          head.miscounted is some(:segment(i)) and i == head.segments.size
        } else {
          head.miscounted is none
        }
    }
}

pub proof fn a_file_has_one_head(file: [u8], a: Head, b: Head) {
  require is_head_of(a, file), is_head_of(b, file)
  claim a == b
}

// So a head can be read from the start of a file, before the rest has arrived.
pub proof fn head_outlasts_more_bytes(head: Head, file: [u8], more: [u8]) {
  require is_head_of(head, file), head.size <= file.size
  claim is_head_of(head, file + more)
}

pub proof fn tables_are_the_head(file: [u8], head: Head) {
  require has_tables(file, head.notes, head.segments), head.miscounted is none
  require head.size == 24 + 52 * head.notes.size + 24 * head.segments.size
  require head.notes.size <= 65_536, head.segments.size <= 65_536
  require every note in head.notes { not note.owner.has(0) }
  claim is_head_of(head, file)
}

// What the header says of one table.
data TableShape { count: u32, size: u32 }

data Header { notes: TableShape, segments: TableShape }

fn read_header(file: [u8]) -> Header {
  if file.size < header_size or not file.starts_with(magic) { fail BadHeader.not_a_dump }
  if file.load_le32(4) != version { fail BadHeader.unknown_version }

  notes = TableShape { count: file.load_le32(8), size: file.load_le32(12) }
  segments = TableShape { count: file.load_le32(16), size: file.load_le32(20) }
  if notes.size > max_entries * note_entry_size
      or segments.size > max_entries * segment_entry_size {
    fail BadHeader.too_many_entries
  }

  Header { notes, segments }
}

fn Header.segments_at(self) -> Size { header_size + Int(@notes.size) }

fn Header.head_size(self) -> Size { @segments_at() + Int(@segments.size) }

// Returns how much of a file `read_head` needs, given its first `header_size` bytes.
pub fn head_size(file: [u8]) -> Size {
  claim succeeds == has_usable_header(file)
  claim if succeeds {
    result == 24 + Int(file.load_le32(12)) + Int(file.load_le32(20))
  }

  read_header(file).head_size()
}

// `file` has at least the first `head_size` bytes, or else it's the whole file.
pub fn read_head(file: [u8]) -> Head {
  claim succeeds == has_usable_header(file)
  claim if succeeds { is_head_of(result, file) }

  // Nothing is miscounted only if each count, each table's size and the entries that were read all
  // agree, and the file has the whole of both tables.
  claim if succeeds {
    (result.miscounted is none)
      == (Int(file.load_le32(8)) * 52 == file.load_le32(12)
        and Int(file.load_le32(16)) * 24 == file.load_le32(20)
        and result.size <= file.size)
  }

  claim if succeeds and result.miscounted is none {
    has_tables(file, result.notes, result.segments)
  }

  header = read_header(file)
  size = header.head_size()

  (note_count, notes_match) = header.notes.count_entries(note_entry_size, file.size - header_size)
  notes = List.filled_by(note_count, i => read_note(file, header_size + i * note_entry_size))
  if not notes_match {
    return Head { size, notes, segments: [], miscounted: :note(note_count) }
  }

  at = header.segments_at()
  (segment_count, segments_match) =
    header.segments.count_entries(segment_entry_size, file.size - at)
  segments = List.filled_by(segment_count, i => read_segment(file, at + i * segment_entry_size))
  miscounted: EntryId? = if segments_match { none } else { :segment(segment_count) }
  Head { size, notes, segments, miscounted }
}

// Returns how many entries are both counted and there, and whether that's the whole table.
fn TableShape.count_entries(self, entry_size: Size, bytes_left: Size) -> (Size, Bool) {
  require entry_size > 0

  count = min(Int(@count), min(Int(@size), bytes_left) / entry_size)
  (count, count == @count and count * entry_size == @size)
}

// A name ends at its first NUL, as in C. So what a reporter leaves after that can't hide a note
// from a rule, and isn't stored.
fn read_note(file: [u8], at: Size) -> Note {
  claim has_note(file, at, result) and not result.owner.has(0)

  name = file[at..at + owner_size]
  Note {
    owner: copy name[..name.find_or_end(0)],
    note_type: file.load_le32(at + owner_size),
    range: read_range(file, at + owner_size + 4),
  }
}

fn read_segment(file: [u8], at: Size) -> Segment {
  Segment { address: file.load_le64(at), range: read_range(file, at + 8) }
}

fn read_range(file: [u8], at: Size) -> Range {
  Range { offset: file.load_le64(at), size: file.load_le64(at + 8) }
}

pub fn size_of_head(note_count: Size, segment_count: Size) -> Size {
  header_size + note_count * note_entry_size + segment_count * segment_entry_size
}

pub fn write_head(notes: [Note], segments: [Segment]) -> List<u8> {
  claim result.size == size_of_head(notes.size, segments.size)
  claim has_tables(result, notes, segments)

  var head = write_header(notes.size, segments.size)
  for done, note in notes {
    invariant head.size == 24 + 52 * done and has_header(head, notes.size, segments.size)
    invariant every i in 0..done { has_note(head, 24 + 52 * i, notes[i]) }

    head.append(write_note(note))
  }

  for done, segment in segments {
    invariant head.size == 24 + 52 * notes.size + 24 * done
    invariant every i in 0..done {
      has_segment(head, 24 + 52 * notes.size + 24 * i, segments[i])
    }

    head.append(write_segment(segment))
  }

  head
}

fn write_header(note_count: Size, segment_count: Size) -> List<u8> {
  claim result.size == 24 and has_header(result, note_count, segment_count)

  var header = copy magic.bytes
  header.put_le32(version)
  header.put_le32(u32(note_count))
  header.put_le32(u32(note_count * note_entry_size))
  header.put_le32(u32(segment_count))
  header.put_le32(u32(segment_count * segment_entry_size))
  header
}

fn write_note(note: Note) -> List<u8> {
  claim result.size == 52 and has_note(result, 0, note)

  var entry: List<u8> = copy note.owner
  entry.grow_to(owner_size, 0)
  entry.put_le32(note.note_type)
  put_range(edit entry, note.range)
  entry
}

fn write_segment(segment: Segment) -> List<u8> {
  claim result.size == 24 and has_segment(result, 0, segment)

  var entry = List<u8>()
  entry.put_le64(segment.address)
  put_range(edit entry, segment.range)
  entry
}

fn put_range(edit head: List<u8>, range: Range) {
  head.put_le64(range.offset)
  head.put_le64(range.size)
}
