// Builds dumps for tests, straight from README.md's layout and with none of the program's code.

pub data SampleNote { owner: Text, note_type: u32, bytes: List<u8> }

pub fn note(owner: Str, note_type: u32, bytes: [u8]) -> SampleNote {
  SampleNote { owner, note_type, bytes }
}

// The ranges are the notes' and then the segments', unless `is_reversed`, with `gap` after each.
pub fn dump(
  notes: [SampleNote],
  segments: [List<u8>] = [],
  gap: Str = "",
  is_reversed: Bool = false,
) -> List<u8> {
  contents = notes.map(each_note => each_note.bytes) + copy segments
  head_size = 24 + 52 * notes.size + 24 * segments.size
  var body = List<u8>(), offsets = List.filled(contents.size, head_size)
  for step in 0..contents.size {
    i = if is_reversed { contents.size - 1 - step } else { step }
    if not contents[i].is_empty() { offsets[i] += body.size }
    body.extend(contents[i])
    body.extend(gap)
  }

  var file = copy "CDMP".bytes
  for number in [1, notes.size, 52 * notes.size, segments.size, 24 * segments.size] {
    file.put_le32(u32(number))
  }

  for i, content in contents {
    if notes.get(i) is some(entry) {
      file.extend(entry.owner.pad_end(32, '\0'))
      file.put_le32(entry.note_type)
    } else {
      file.put_le64(u64(0x1000 * (1 + i - notes.size)))
    }

    file.put_le64(u64(offsets[i]))
    file.put_le64(u64(content.size))
  }

  file + body
}

// README.md's rule for masking one segment, the slow way.
pub fn masked(segment: [u8], prefixes: [Text]) -> List<u8> {
  var stored = copy segment
  for prefix in prefixes {
    for start in 0..segment.size {
      if not segment[start..].starts_with(prefix) { continue }

      for at in start + prefix.size..segment.size {
        if segment[at] == 0 { break }
        stored[at] = '*'
      }
    }
  }

  stored
}

pub fn count_changes(before: [u8], after: [u8]) -> Int {
  List.filled_by(before.size, at => before[at] != after[at]).count(is_changed => is_changed)
}
