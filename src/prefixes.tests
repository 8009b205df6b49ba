// Returns each place in the text where a prefix ends.
fn ends_in(text: [u8], prefixes: [List<u8>]) -> List<Int> {
  finder = Finder(prefixes)
  var state = start, ends = List<Int>()
  for at, byte in text {
    state = finder.after(state, byte)
    if finder.has_found(state) { ends.push(at + 1) }
  }

  ends
}

fn bytes_of(texts: [Str]) -> List<List<u8>> { texts.map(text => copy text.bytes) }

test "a prefix is found after a false start, inside another, and where it overlaps itself" {
  expect ends_in("TOKTOKEN=", bytes_of(["TOKEN="])) == [9]
  expect ends_in("abcde", bytes_of(["abcde", "bcd"])) == [4, 5]
  expect ends_in("aaaabaab", bytes_of(["aab", "aaa", "aab"])) == [3, 4, 5, 8]
  expect ends_in("token=", bytes_of(["TOKEN="])) == [] and ends_in("TOKEN=", []) == []
}

fn letters(drawn: [Bool]) -> List<u8> {
  drawn.map(is_a => if is_a { u8('a') } else { 255 })
}

test "it finds what trying every prefix at every place does" (
  drawn_text: [Bool; 64],
  drawn_prefixes: List<(Bool, List<Bool>)>,
) {
  text = letters(drawn_text)
  prefixes = drawn_prefixes.map(((first, rest)) => letters([first] + copy rest.first_items(6)))
  expect ends_in(text, prefixes) == List
    .filled_by(text.size, at => at + 1)
    .filter(end => prefixes.any(prefix => text[..end].ends_with(prefix)))
}

test "the most and the longest prefixes fit" {
  // A move has 200 from each application. No two of these share more than their first byte.
  ours = List.filled_by(200, i => List.filled(100, u8(i + 1)))
  theirs = List.filled_by(200, i => [u8(i + 1)] + List.filled(99, u8(255)))
  prefixes = ours + theirs
  expect ends_in(prefixes.join([]), prefixes) == List.filled_by(400, i => 100 * (i + 1))
}

test "a block is passed only if no prefix ends in it, wherever the longest one lies" {
  prefix = "<{"-".repeat(max_size - 2)}>".into_bytes()
  finder = Finder([prefix])
  lane = each(0..=lane_count)
  for at in max(lane * lane_size - max_size, 0)..=lane * lane_size {
    text = concat([".".repeat(at), prefix, ".".repeat(2 * block_size)])
    first = finder.after_block(start, text[..block_size], proof_only([]))
    expect (first is none) == (at + max_size <= block_size)
    if first is some(state) {
      expect finder.after_block(
        state,
        text[block_size..2 * block_size],
        proof_only(text[..block_size]),
      ) is none
    }
  }
}
