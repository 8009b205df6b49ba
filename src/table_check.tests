import ./container { Note, Segment }

// The head takes the first 10 bytes of a file of 100.
fn verdict(
  notes: [(u64, u64)],
  segments: [(u64, u64)] = [],
  miscounted: EntryId? = none,
) -> (EntryId, Fault)? {
  head = Head {
    size: 10,
    notes: notes.map(((offset, size)) => Note {
      owner: [],
      note_type: 0,
      range: Range { offset, size },
    }),
    segments: segments.map(((offset, size)) => Segment {
      address: 0,
      range: Range { offset, size },
    }),
    miscounted,
  }

  bad = try first_bad_entry(head, 100)
  (bad.entry, bad.fault)
}

test "ranges may fill the file, in any order" {
  expect verdict([]) is none
  expect verdict([(60, 40), (10, 20), (0, 0), (100, 0)], [(30, 30)]) is none
}

test "each fault is named" {
  expect verdict([(10, 5), (60, 41)]) == (:note(1), :outside_file)
  expect verdict([(101, 0)]) == (:note(0), :outside_file)
  expect verdict([(20, u64.max_value())]) == (:note(0), :outside_file)
  expect verdict([(9, 1)]) == (:note(0), :overlaps_head)
  expect verdict([(10, 5), (14, 1)]) == (:note(1), :overlaps(:note(0)))
  expect verdict([(10, 5)], [(20, 5), (12, 1)]) == (:segment(1), :overlaps(:note(0)))
  expect verdict([(10, 5)], [], :note(1)) == (:note(1), :miscounted)
}

test "the first bad entry is named, whatever is wrong with later ones" {
  expect verdict([(10, 5), (10, 5), (200, 1)], [], :note(3))?.0 == :note(1)
  expect verdict([(10, 5), (200, 1), (10, 5)], [], :note(3))?.0 == :note(1)
}

type Offset = u64 where it <= 105
type Length = u64 where it <= 12

test "it agrees with marking each byte in turn" (notes: List<(Offset, Length)>) {
  var is_taken = List.filled_by(100, at => at < 10), first_bad: EntryId? = none
  for index, (offset, size) in notes {
    (from, to) = (Int(offset), Int(offset + size))
    if to > 100 or is_taken[from..to].has(true) {
      first_bad = :note(index)
      break
    }

    for at in from..to { is_taken[at] = true }
  }

  expect verdict(notes.map(((offset, size)) => (u64(offset), u64(size))))?.0 == first_bad
}
