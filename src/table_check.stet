// Decides whether a dump's tables are sound, and if they aren't, which entry is the first bad one.
// The notes' entries come before the segments'.
import ./container { EntryId, Head }
import ./ranges { Range, first_overlap, none_overlap, share_a_byte }

// Of two entries that overlap, the later one is at fault.
pub type Fault = outside_file | overlaps_head | overlaps(EntryId) | miscounted

pub data BadEntry { entry: EntryId, fault: Fault }

pub spec fn ranges_in(head: Head) -> [Range] {
  head.notes.map(note => note.range) + head.segments.map(segment => segment.range)
}

// Whether the ranges are inside the file, and overlap neither its head nor each other.
spec fn are_sound(ranges: [Range], head_size: Int, file_size: Int) -> Bool {
  none_overlap(ranges) and every range in ranges {
    range.offset + range.size <= file_size and (range.size == 0 or range.offset >= head_size)
  }
}

pub spec fn is_sound(head: Head, file_size: Int) -> Bool {
  head.miscounted is none and are_sound(ranges_in(head), head.size, file_size)
}

spec fn index_of(head: Head, entry: EntryId) -> Int {
  match entry {
    :note(i) => i
    :segment(i) => head.notes.size + i
  }
}

spec fn has_entry(head: Head, entry: EntryId) -> Bool {
  match entry {
    :note(i) => 0 <= i < head.notes.size
    :segment(i) => 0 <= i < head.segments.size
  }
}

// Whether the entries before the one that `bad` names are sound, and that one has the fault given.
pub spec fn is_first_bad(bad: BadEntry, head: Head, file_size: Int) -> Bool {
  ranges = ranges_in(head)
  if bad.fault is :miscounted {
    return head.miscounted == bad.entry and are_sound(ranges, head.size, file_size)
  }

  index = index_of(head, bad.entry)
  has_entry(head, bad.entry)
    and are_sound(ranges[..index], head.size, file_size)
    and not are_sound(ranges[..index + 1], head.size, file_size)
    and has_fault(ranges[index], bad.fault, head, file_size)
}

// A range with several faults is blamed for the one that's listed first here.
spec fn has_fault(range: Range, fault: Fault, head: Head, file_size: Int) -> Bool {
  is_inside = range.offset + range.size <= file_size
  is_in_head = range.size > 0 and range.offset < head.size
  match fault {
    :outside_file => not is_inside
    :overlaps_head => is_inside and is_in_head
    :overlaps(other) => is_inside and not is_in_head and is_first_overlapped(other, range, head)
    :miscounted => false
  }
}

spec fn is_first_overlapped(other: EntryId, range: Range, head: Head) -> Bool {
  index = index_of(head, other)
  has_entry(head, other)
    and share_a_byte(ranges_in(head)[index], range)
    and every i in 0..index { not share_a_byte(ranges_in(head)[i], range) }
}

pub fn first_bad_entry(head: Head, file_size: Size) -> BadEntry? {
  claim (result is none) == is_sound(head, file_size)
  claim if result is some(bad) { is_first_bad(bad, head, file_size) }

  // An entry is never said to overlap itself, or one that comes after it.
  claim if result is some(bad) and bad.fault is :overlaps(other) {
    index_of(head, other) < index_of(head, bad.entry)
  }

  ranges = head.ranges()
  misplaced = ranges.find_where(range => placing_fault(range, head.size, file_size) is not none)
  if first_overlap(ranges[..misplaced else ranges.size]) is some(overlap) {
    other = entry_at(head, overlap.earlier)
    return BadEntry { entry: entry_at(head, overlap.later), fault: :overlaps(other) }
  }

  if misplaced is some(index)
      and placing_fault(ranges[index], head.size, file_size) is some(fault) {
    return BadEntry { entry: entry_at(head, index), fault }
  }

  BadEntry { entry: try head.miscounted, fault: :miscounted }
}

// A range that covered the head would carry the stripped notes' entries into the stored dump.
fn placing_fault(range: Range, head_size: Size, file_size: Size) -> Fault? {
  if range.end() > file_size { return :outside_file }
  if range.size > 0 and range.offset < head_size { return :overlaps_head }
  none
}

fn entry_at(head: Head, index: Size) -> EntryId {
  if index < head.notes.size { :note(index) } else { :segment(index - head.notes.size) }
}
