// Byte ranges in a file, and how to find the first that overlaps another.

pub data Range { offset: u64, size: u64 }

// This is wider than the fields, so that a range can't wrap around to the start of the file.
pub fn Range.end(self) -> i128 { i128(@offset) + i128(@size) }

pub fn Range.overlaps(self, other: Range) -> Bool {
  claim result == share_a_byte(self, other)

  @size > 0 and other.size > 0 and @offset < other.end() and other.offset < @end()
}

pub spec fn share_a_byte(a: Range, b: Range) -> Bool {
  max(a.offset, b.offset) < min(a.offset + a.size, b.offset + b.size)
}

pub spec fn none_overlap(ranges: [Range]) -> Bool {
  every later in 0..ranges.size {
    every earlier in 0..later { not share_a_byte(ranges[earlier], ranges[later]) }
  }
}

// Returns the indexes of the ranges that aren't empty, in the order that they begin in the file.
pub fn file_order(ranges: [Range]) -> List<Int> {
  claim every index in result { 0 <= index < ranges.size and ranges[index].size > 0 }
  claim every index in 0..ranges.size { ranges[index].size == 0 or result.has(index) }
  claim every b in 0..result.size {
    every a in 0..b {
      result[a] != result[b] and ranges[result[a]].offset <= ranges[result[b]].offset
    }
  }

  var order = List<Int>()
  for index, range in ranges {
    invariant every b in 0..order.size {
      every a in 0..b { order[a] != order[b] }
    }

    if range.size > 0 { order.push(index) }
  }

  order.sort_by(index => ranges[index].offset)
  order
}

fn are_apart(ranges: [Range]) -> Bool {
  claim result == none_overlap(ranges)

  order = file_order(ranges)
  var covered_to: i128 = 0
  for done, index in order {
    invariant covered_to == if done == 0 { 0 } else { ranges[order[done - 1]].end() }
    invariant every b in 0..done {
      every a in 0..b { ranges[order[a]].end() <= ranges[order[b]].offset }
    }

    if ranges[index].offset < covered_to { return false }
    covered_to = ranges[index].end()
  }

  true
}

// Two ranges that overlap, by their indexes.
pub data Overlap { earlier: Size, later: Size }

// Finds the first range that overlaps one before it in the list.
pub fn first_overlap(ranges: [Range]) -> Overlap? {
  claim (result is none) == none_overlap(ranges)
  claim if result is some(found) {
    found.earlier < found.later < ranges.size
      and share_a_byte(ranges[found.earlier], ranges[found.later])
      and none_overlap(ranges[..found.later])
  }

  // If it overlaps several, `earlier` is the first of them.
  claim if result is some(found) {
    every i in 0..found.earlier { not share_a_byte(ranges[i], ranges[found.later]) }
  }

  if are_apart(ranges) { return none }

  // Comparing every pair would take too long on a full table, so this searches for the longest
  // prefix that has no overlap.
  var good: Size = 0, bad: Size = ranges.size
  while bad - good > 1 {
    // The range that brings the first overlap is always in `good..bad`.
    invariant none_overlap(ranges[..good]) and not none_overlap(ranges[..bad])

    middle = (good + bad) / 2
    if are_apart(ranges[..middle]) { good = middle } else { bad = middle }
  }

  earlier = ranges[..good].find_where(range => range.overlaps(ranges[good]))
    else panic("the range after the longest good prefix overlaps one in it")
  Overlap { earlier, later: good }
}
