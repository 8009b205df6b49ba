// Masks the secrets in a dump's segments as the file arrives. A prefix covers each byte after it,
// up to the next NUL or the segment's end, and a covered byte becomes `*`.
import ./prefixes { Finder, State, ends_in_one }
import ./packing { covers }
import ./ranges { Range, file_order, none_overlap }

// Whether a prefix occurs in the start of a segment, with no NUL after it.
pub spec fn is_in_secret(start: [u8], wanted: [List<u8>]) -> Bool {
  any end in 0..=start.size {
    ends_in_one(start[..end], wanted) and every at in end..start.size { start[at] != 0 }
  }
}

// What's stored for the byte that follows `start` in its segment.
pub spec fn masked_byte(start: [u8], byte: u8, wanted: [List<u8>]) -> u8 {
  if byte != 0 and is_in_secret(start, wanted) { '*' } else { byte }
}

// Whether `output` is as much of the file as has come, with each segment masked by itself.
pub spec fn is_masked(output: [u8], input: [u8], segments: [Range], wanted: [List<u8>]) -> Bool {
  output.size == input.size and every at in 0..input.size {
    (every segment in segments {
      if covers(segment, at) {
        output[at] == masked_byte(input[segment.offset..at], input[at], wanted)
      }
    }) and (output[at] == input[at] or any segment in segments { covers(segment, at) })
  }
}

// In how many places they differ.
pub spec fn count_changes(a: [u8], b: [u8]) -> Int {
  require a.size == b.size
  claim result >= 0 and (result == 0) == (a == b)

  if a.is_empty() { return 0 }
  last = a.size - 1
  count_changes(a[..last], b[..last]) + if a[last] == b[last] { 0 } else { 1 }
}

pub spec fn are_prefixes(wanted: [List<u8>]) -> Bool {
  every prefix in wanted { 0 < prefix.size <= prefixes.max_size and not prefix.has(0) }
}

pub type Masker {
  pub readonly segments: ProofOnly<List<Range>>,
  pub readonly finder: Finder,

  // The segments that aren't empty, in the file's order, and the first that hasn't wholly passed.
  queue: List<Range>,
  next: Size = 0,

  // Once the finder has found a prefix, its state stays as it is until the cover ends.
  state: State = prefixes.start,

  input_size: Size = 0,

  // How many bytes it has changed.
  pub readonly bytes_masked: Size = 0,

  // All that has been pushed, as it came and as it was left.
  pub readonly input: ProofOnly<List<u8>> = proof_only([]),
  pub readonly output: ProofOnly<List<u8>> = proof_only([]),
}
  claim is_masked(@output, @input, @segments, @finder.prefixes)
  claim @input_size == @input.size and @bytes_masked == count_changes(@input, @output)
  claim are_prefixes(@finder.prefixes) and is_queue_of(@queue, @segments, @finder.prefixes)
  claim @next <= @queue.size
    and every j in 0..@next { @queue[j].offset + @queue[j].size <= @input.size }
  claim if @next < @queue.size {
    segment = @queue[@next]
    @input.size < segment.offset + segment.size
      and is_state_after(@state, @input[min(segment.offset, @input.size)..], @finder)
  }

spec fn is_queue_of(queue: [Range], segments: [Range], wanted: [List<u8>]) -> Bool {
  (every segment in queue { segment.size > 0 and segments.has(segment) })
    and (wanted.is_empty() or every segment in segments { segment.size == 0 or queue.has(segment) })
    and every j in 0..queue.size {
      every i in 0..j { queue[i].offset + queue[i].size <= queue[j].offset }
    }
}

spec fn is_state_after(state: State, start: [u8], finder: Finder) -> Bool {
  finder.has_state(state)
    and finder.has_found(state) == is_in_secret(start, finder.prefixes)
    and (finder.has_found(state) or finder.has_followed(state, start))
}

pub fn Masker.new(segments: [Range], wanted: [List<u8>]) -> Masker {
  proved require none_overlap(segments), are_prefixes(wanted)
  claim result.segments == segments and result.finder.prefixes == wanted and result.input == []

  // With no prefix to look for, it doesn't look at the file at all.
  queue: List<Range> = if wanted.is_empty() {
    []
  } else {
    file_order(segments).map(i => segments[i])
  }

  finder = Finder(wanted)
  proof begins_a_segment(finder)
  Masker { segments: proof_only(segments), finder, queue }
}

// Masks the file's next bytes.
pub fn Masker.push(edit self, edit chunk: [u8]) {
  claim @input == old @input + old chunk and @output == old @output + chunk
  claim @segments == old @segments and @finder.prefixes == old @finder.prefixes

  var at: Size = 0
  while at < chunk.size {
    invariant at <= chunk.size and chunk[at..] == (old chunk)[at..]
    invariant @input == old @input + (old chunk)[..at] and @output == old @output + chunk[..at]

    at += @pass_run(edit chunk[at..])
  }
}

// Masks the first bytes that are all in one segment, or all in none, and returns how many there
// are.
fn Masker.pass_run(edit self, edit bytes: [u8]) -> Size {
  claim result <= bytes.size and bytes[result..] == (old bytes)[result..]
  claim @input == old @input + (old bytes)[..result] and @output == old @output + bytes[..result]
  claim @segments == old @segments and @finder.prefixes == old @finder.prefixes

  var size = min(bytes.size, prefixes.block_size)
  if @queue.get(@next) is some(segment) {
    if @input_size < segment.offset {
      size = min(size, Int(segment.offset) - @input_size)
    } else {
      left = Int(segment.end()) - @input_size
      size = min(size, left)
      @bytes_masked += mask(
        @finder,
        edit @state,
        edit bytes[..size],
        proof_only(@input[segment.offset..]),
      )
      if size == left {
        @next += 1
        @state = prefixes.start
      }
    }
  }

  proof begins_a_segment(@finder)
  proof changes_add_up(@input, @output, (old bytes)[..size], bytes[..size])
  @input_size += size
  @input = proof_only(@input + (old bytes)[..size])
  @output = proof_only(@output + bytes[..size])
  size
}

// Masks the bytes that follow `earlier` in a segment, and returns how many it changed.
fn mask(finder: Finder, edit state: State, edit bytes: [u8], earlier: ProofOnly<List<u8>>) -> Size {
  proved require are_prefixes(finder.prefixes), is_state_after(state, earlier, finder)
  claim is_state_after(state, earlier + old bytes, finder)
  claim every at in 0..bytes.size {
    bytes[at] == masked_byte(earlier + (old bytes)[..at], (old bytes)[at], finder.prefixes)
  }

  claim result == count_changes(old bytes, bytes)

  // Most blocks have no secret.
  if bytes.size == prefixes.block_size
      and not finder.has_found(state)
      and finder.after_block(state, bytes, earlier) is some(later) {
    prove every at in 0..=bytes.size {
      not is_in_secret(earlier + bytes[..at], finder.prefixes)
    } by {
      stays_out_of_secrets(earlier, bytes, at, finder.prefixes)
    }

    state = later
    return 0
  }

  var changed: Size = 0
  for at in 0..bytes.size {
    // The state says whether this byte is in a secret, going by the segment as it came.
    invariant is_state_after(state, earlier + (old bytes)[..at], finder)
    invariant changed == count_changes((old bytes)[..at], bytes[..at])

    proof takes_a_byte(finder, state, earlier + (old bytes)[..at], bytes[at])
    if not finder.has_found(state) {
      state = finder.after(state, bytes[at])
    } else if bytes[at] == 0 {
      state = prefixes.start
    } else {
      changed += Int(bytes[at] != '*')
      bytes[at] = '*'
    }
  }

  changed
}

proof fn begins_a_segment(finder: Finder) {
  require are_prefixes(finder.prefixes)
  claim is_state_after(prefixes.start, [], finder)
}

proof fn takes_a_byte(finder: Finder, state: State, start: [u8], byte: u8) {
  require are_prefixes(finder.prefixes), is_state_after(state, start, finder)
  claim if not finder.has_found(state) {
    is_state_after(finder.after(state, byte), start + [byte], finder)
  } else {
    is_state_after(if byte == 0 { prefixes.start } else { state }, start + [byte], finder)
  }

  if not finder.has_found(state) {
    prefixes.follows_a_byte(finder, state, start, byte)
    prefixes.finds_every_prefix(finder, finder.after(state, byte), start + [byte])
  } else if byte == 0 {
    // The finder stood still during the secret, and may start afresh since no prefix has a NUL.
    prefixes.starts_again(finder, start, 0)
  }
}

proof fn stays_out_of_secrets(start: [u8], bytes: [u8], size: Int, wanted: [List<u8>]) {
  require 0 <= size <= bytes.size, not is_in_secret(start, wanted)
  require every end in 1..=bytes.size { not ends_in_one(start + bytes[..end], wanted) }
  claim not is_in_secret(start + bytes[..size], wanted)

  if size > 0 { stays_out_of_secrets(start, bytes, size - 1, wanted) }
}

proof fn changes_add_up(a: [u8], b: [u8], more_a: [u8], more_b: [u8]) {
  require a.size == b.size, more_a.size == more_b.size
  claim count_changes(a + more_a, b + more_b) == count_changes(a, b) + count_changes(more_a, more_b)

  if not more_a.is_empty() {
    changes_add_up(a, b, more_a[..more_a.size - 1], more_b[..more_b.size - 1])
  }
}

// Stars can't spell a prefix, and no NUL is lost, so masking begins no new secret.
pub proof fn masking_adds_no_secret(output: [u8], input: [u8], wanted: [List<u8>]) {
  require every prefix in wanted { not prefix.has('*') }
  require output.size == input.size
  require every at, byte in input { output[at] == byte or (output[at] == '*' and byte != 0) }
  claim if is_in_secret(output, wanted) { is_in_secret(input, wanted) }
}
