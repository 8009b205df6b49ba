// Turns an uploaded dump into the one that's stored, a chunk at a time. The stored dump has a new
// head, and then the kept notes and the masked segments with nothing between them.
import ./container { Head, Note, Segment, is_head_of }
import ./masking { Masker, count_changes, is_in_secret, is_masked, masked_byte }
import ./note_rules { Rule, is_forbidden, mask_prefixes, must_strip, prefixes_in }
import ./packing { Packer, covers, has_same_bytes, is_copied_from }
import ./ranges { Range, none_overlap, share_a_byte }
import ./table_check { BadEntry, first_bad_entry, is_first_bad, is_sound, ranges_in }

pub type Stripper {
  pub readonly rules: ProofOnly<List<Rule>>,
  pub readonly original: Head,

  // The original head without the stripped notes, and the same with its offsets rewritten.
  pub readonly kept: ProofOnly<Head>,
  pub readonly stored: ProofOnly<Head>,
  pub readonly notes_kept: Size,

  // What the stored dump begins with. The rest is what `push` returns.
  pub readonly head_bytes: ProofOnly<List<u8>>,

  // The upload is masked where it lies, and then packed.
  masker: Masker,
  packer: Packer,
}
  claim @head_bytes.size == @stored.size and @packer.sources == ranges_in(@kept)
  claim every range in ranges_in(@kept) { ranges_in(@original).has(range) }
  claim @kept.notes == @original.notes.filter(note => not is_forbidden(@rules, note))
  claim @kept.segments == @original.segments and @notes_kept == @kept.notes.size
  claim every range in ranges_in(@kept) { has_no_secret(range, @original, @rules) }
  claim is_moved(@kept, @stored, @packer.targets)
  claim @stored.size == 24 + 52 * @stored.notes.size + 24 * @stored.segments.size
  claim @stored.miscounted is none
  claim container.has_tables(@head_bytes, @stored.notes, @stored.segments)
  claim @packer.input == @masker.output
  claim @masker.segments == segment_ranges(@original)
    and @masker.finder.prefixes == prefixes_in(@rules)

spec fn segment_ranges(head: Head) -> [Range] { head.segments.map(segment => segment.range) }

// Whether the range shares no byte with the head, or with any note that matches a rule.
spec fn has_no_secret(range: Range, head: Head, rules: [Rule]) -> Bool {
  (range.size == 0 or range.offset >= head.size) and every note in head.notes {
    if is_forbidden(rules, note) { not share_a_byte(range, note.range) }
  }
}

// Whether `stored` has the entries of `kept`, each at its target after the head.
spec fn is_moved(kept: Head, stored: Head, targets: [Range]) -> Bool {
  has_same_entries(kept, stored)
    and targets.size == ranges_in(stored).size
    and every i in 0..targets.size {
      range = ranges_in(stored)[i]
      range.offset == stored.size + targets[i].offset and range.size == targets[i].size
    }
}

// Whether they differ only in their ranges.
spec fn has_same_entries(a: Head, b: Head) -> Bool {
  a.notes.size == b.notes.size
    and a.segments.size == b.segments.size
    and (every i, note in a.notes {
      note.owner == b.notes[i].owner and note.note_type == b.notes[i].note_type
    })
    and every i, segment in a.segments { segment.address == b.segments[i].address }
}

pub spec fn Stripper.uploaded_file(self) -> [u8] { @masker.input }

pub spec fn Stripper.masked_file(self) -> [u8] { @masker.output }

pub spec fn Stripper.stored_file(self) -> [u8] { @head_bytes + @packer.output }

// Also returns the stored dump's head, or returns none if the tables would be unsound even in a
// file of `max_size`. The first bad entry then depends on the file's real size, which isn't known
// yet.
pub fn Stripper.start(head: Head, rules: [Rule], max_size: Size) -> (Stripper, List<u8>)? {
  claim (result is not none) == is_sound(head, max_size)
  claim if result is some((stripper, first_bytes)) {
    stripper.original == head
      and stripper.rules == rules
      and stripper.stored_file() == first_bytes
      and stripper.uploaded_file() == []
      and stripper.kept.notes == head.notes.filter(note => not is_forbidden(rules, note))
      and stripper.kept.segments == head.segments
  }

  // No note that's stored matches a rule.
  claim if result is some((stripper, _)) {
    every note in stripper.stored.notes { not is_forbidden(rules, note) }
  }

  if first_bad_entry(head, max_size) is not none { return none }

  kept = Head { ..head, notes: head.notes.filter(note => not must_strip(rules, note)) }
  packer = Packer(kept.ranges())
  stored = moved(kept, packer.targets)
  head_bytes = container.write_head(stored.notes, stored.segments)
  masker = Masker(head.segments.map(segment => segment.range), mask_prefixes(rules))
  stripper = Stripper {
    rules: proof_only(rules),
    original: head,
    kept: proof_only(kept),
    stored: proof_only(stored),
    notes_kept: kept.notes.size,
    head_bytes: proof_only(head_bytes),
    masker,
    packer,
  }

  (stripper, head_bytes)
}

fn moved(kept: Head, targets: [Range]) -> Head {
  require targets.size == kept.notes.size + kept.segments.size
  claim is_moved(kept, result, targets)
  claim result.size == container.size_of_head(kept.notes.size, kept.segments.size)

  size = container.size_of_head(kept.notes.size, kept.segments.size)
  ranges = targets.map(target => Range { ..target, offset: u64(size) + target.offset })
  note_count = kept.notes.size
  Head {
    size,
    notes: List.filled_by(note_count, i => Note { ..kept.notes[i], range: ranges[i] }),
    segments: List.filled_by(kept.segments.size, i => Segment {
      ..kept.segments[i],
      range: ranges[note_count + i],
    }),
    miscounted: none,
  }
}

// Takes the upload's next bytes, from its very first, and returns the stored dump's next bytes.
pub fn Stripper.push(edit self, take chunk: List<u8>) -> List<u8> {
  claim @uploaded_file() == (old self).uploaded_file() + chunk
  claim @stored_file() == (old self).stored_file() + result
  claim @original == old @original and @kept == old @kept and @stored == old @stored
  claim @rules == old @rules

  var masked = chunk
  @masker.push(edit masked)
  @packer.push(masked)
}

pub fn Stripper.bytes_masked(self) -> Size {
  claim result == count_changes(@uploaded_file(), @masked_file())
  claim (result == 0) == has_nothing_to_mask(@uploaded_file(), @original, @rules)

  @masker.bytes_masked
}

pub spec fn has_nothing_to_mask(file: [u8], head: Head, rules: [Rule]) -> Bool {
  is_masked(file, file, segment_ranges(head), prefixes_in(rules))
}

// Call this once the upload has ended, and keep the stored dump only if it returns none.
pub fn Stripper.refusal(self) -> BadEntry? {
  claim (result is none) == is_sound(@original, @uploaded_file().size)
  claim if result is some(bad) { is_first_bad(bad, @original, @uploaded_file().size) }

  first_bad_entry(@original, @packer.input_size)
}

// Whether all that has been returned after the head was masked, and then copied from ranges that
// have no secret.
pub spec fn Stripper.has_leaked_nothing(self) -> Bool {
  is_masked(@masked_file(), @uploaded_file(), segment_ranges(@original), prefixes_in(@rules))
    and every at in @stored.size..@stored_file().size {
      any i, source in ranges_in(@kept) {
        has_no_secret(source, @original, @rules)
          and is_copied_from(@stored_file(), at, ranges_in(@stored)[i], @masked_file(), source)
      }
    }
}

// This holds partway through too, since an upload is written before it's known to be whole.
pub proof fn nothing_ever_leaks(stripper: Stripper) {
  claim stripper.has_leaked_nothing()

  prove every at in 0..stripper.packer.output.size {
    any i in 0..stripper.packer.sources.size {
      is_copied_from(
        stripper.packer.output,
        at,
        stripper.packer.targets[i],
        stripper.packer.input,
        stripper.packer.sources[i],
      )
    }
  } by {
    packing.output_is_from_the_ranges(stripper.packer, at)
  }
}

// SPEC.md's rule and the one for masks, about the two files' bytes. `original` and `stored` are
// their heads.
pub spec fn is_stripped(
  output: [u8],
  stored: Head,
  input: [u8],
  original: Head,
  rules: [Rule],
) -> Bool {
  kept = original.notes.filter(note => not is_forbidden(rules, note))
  is_head_of(original, input)
    and is_sound(original, input.size)
    and is_head_of(stored, output)
    and is_sound(stored, output.size)
    and (every note in stored.notes { not is_forbidden(rules, note) })
    and has_same_notes(output, stored.notes, input, kept)
    and has_masked_segments(output, stored.segments, input, original.segments, rules)
    and has_no_filler(output, stored)
}

spec fn has_same_notes(output: [u8], stored: [Note], input: [u8], kept: [Note]) -> Bool {
  stored.size == kept.size and every i, note in kept {
    stored[i].owner == note.owner
      and stored[i].note_type == note.note_type
      and has_same_bytes(output, stored[i].range, input, note.range)
  }
}

spec fn has_masked_segments(
  output: [u8],
  stored: [Segment],
  input: [u8],
  kept: [Segment],
  rules: [Rule],
) -> Bool {
  stored.size == kept.size and every i, segment in kept {
    stored[i].address == segment.address
      and has_masked_bytes(output, stored[i].range, input, segment.range, rules)
  }
}

// With no mask rule, these are just the same bytes.
spec fn has_masked_bytes(
  output: [u8],
  target: Range,
  input: [u8],
  source: Range,
  rules: [Rule],
) -> Bool {
  target.size == source.size
    and source.offset + source.size <= input.size
    and target.offset + target.size <= output.size
    and every k in 0..source.size {
      at = source.offset + k
      output[target.offset + k]
        == masked_byte(input[source.offset..at], input[at], prefixes_in(rules))
    }
}

// Nothing else follows the head, so a stripped note's bytes can't linger between the others.
spec fn has_no_filler(file: [u8], head: Head) -> Bool {
  every at in head.size..file.size {
    any range in ranges_in(head) { covers(range, at) }
  }
}

pub proof fn a_sound_dump_is_stripped(stripper: Stripper) {
  spec input = stripper.uploaded_file()
  spec output = stripper.stored_file()

  require is_head_of(stripper.original, input), is_sound(stripper.original, input.size)

  claim is_stripped(output, stripper.stored, input, stripper.original, stripper.rules)

  (kept, stored) = (stripper.kept, stripper.stored)
  packing.output_is_the_ranges(stripper.packer)
  nothing_ever_leaks(stripper)
  prove has_no_filler(output, stored)
  prove every i, source in ranges_in(kept) {
    has_same_bytes(output, ranges_in(stored)[i], stripper.masked_file(), source)
  }

  prove every i, note in kept.notes {
    ranges_in(kept)[i] == note.range and ranges_in(stored)[i] == stored.notes[i].range
  }

  prove every note in kept.notes {
    every segment in segment_ranges(stripper.original) { not share_a_byte(note.range, segment) }
  }

  prove has_same_notes(output, stored.notes, input, kept.notes)
  prove every i, segment in kept.segments {
    ranges_in(kept)[kept.notes.size + i] == segment.range
      and ranges_in(stored)[kept.notes.size + i] == stored.segments[i].range
  }

  prove has_masked_segments(output, stored.segments, input, kept.segments, stripper.rules)
  prove none_overlap(ranges_in(stored))
  prove is_sound(stored, output.size)
  prove every note in stored.notes { not note.owner.has(0) }
  container.tables_are_the_head(stripper.head_bytes, stored)
  container.head_outlasts_more_bytes(stored, stripper.head_bytes, stripper.packer.output)
}

// Whoever searches a stored segment for a rule's prefix finds only stars after it, up to a NUL. So
// a dump needs no search while it has the rules that stripped it.
pub proof fn no_secret_is_left(
  output: [u8],
  stored: Head,
  input: [u8],
  original: Head,
  rules: [Rule],
) {
  require is_stripped(output, stored, input, original, rules)
  claim every segment in stored.segments {
    every k in 0..segment.range.size { shows_no_secret(output, segment.range.offset, k, rules) }
  }

  prove every i in 0..stored.segments.size {
    every k in 0..stored.segments[i].range.size {
      shows_no_secret(output, stored.segments[i].range.offset, k, rules)
    }
  } by {
    segment_has_no_secret(
      output,
      stored.segments[i].range,
      input,
      original.segments[i].range,
      rules,
    )
  }
}

spec fn shows_no_secret(file: [u8], offset: Int, k: Int, rules: [Rule]) -> Bool {
  0 <= offset <= offset + k < file.size
    and if is_in_secret(file[offset..offset + k], prefixes_in(rules)) {
      file[offset + k] is '*' | 0
    }
}

proof fn segment_has_no_secret(
  output: [u8],
  target: Range,
  input: [u8],
  source: Range,
  rules: [Rule],
) {
  require has_masked_bytes(output, target, input, source, rules)
  claim every k in 0..target.size { shows_no_secret(output, target.offset, k, rules) }

  (to, from) = (target.offset, source.offset)
  prove every prefix in prefixes_in(rules) { not prefix.has('*') }
  prove every k in 0..target.size { shows_no_secret(output, to, k, rules) } by {
    masking.masking_adds_no_secret(output[to..to + k], input[from..from + k], prefixes_in(rules))
  }
}
