// Follows a text a byte at a time, and knows whenever it ends in one of some prefixes. Each byte
// takes one lookup, however many prefixes there are and whatever the text is. This is Aho and
// Corasick's automaton. extra/multi_search has one too, but shows a proof nothing of what it finds.

// A state stands for the longest end of the text so far that a prefix begins with. A move can have
// 400 prefixes of 100 bytes, which have at most 40,001 states.
pub type State = u16

pub const start: State = 0

pub const max_size = 100

const lane_count = 8
const lane_size = 2_000
pub const block_size = lane_count * lane_size

pub spec fn ends_in_one(text: [u8], prefixes: [List<u8>]) -> Bool {
  any prefix in prefixes { text.ends_with(prefix) }
}

spec fn begins_one(text: [u8], prefixes: [List<u8>]) -> Bool {
  any prefix in prefixes { prefix.starts_with(text) }
}

// Returns the longest end of the text that a prefix begins with.
spec fn word_of(text: [u8], prefixes: [List<u8>]) -> [u8] {
  claim text.ends_with(result)

  if text.is_empty() or begins_one(text, prefixes) { text } else { word_of(text[1..], prefixes) }
}

pub type Finder {
  pub readonly prefixes: ProofOnly<List<List<u8>>>,
  words: ProofOnly<List<List<u8>>>,

  // For each state, the state after each byte, and whether a prefix has just ended.
  moves: List<[State; 256]>,
  is_found: List<Bool>,
}
  claim every prefix in @prefixes { prefix.size <= max_size }
  claim @words.size > 0 and @words[0] == [] and @moves.size == @words.size
  claim every state, row in @moves { is_row_for(@words[state], row, @words, @prefixes) }
  claim @is_found == @words.map(word => ends_in_one(word, @prefixes))

spec fn is_row_for(word: [u8], row: [State; 256], words: [List<u8>], prefixes: [List<u8>]) -> Bool {
  every byte: u8 {
    row[byte] < words.size and words[row[byte]] == word_of(word + [byte], prefixes)
  }
}

pub spec fn Finder.has_state(self, state: State) -> Bool { state < @words.size }

// Whether this is the finder's state after all of the text.
pub spec fn Finder.has_followed(self, state: State, text: [u8]) -> Bool {
  @has_state(state) and @words[state] == word_of(text, @prefixes)
}

pub fn Finder.new(prefixes: [List<u8>]) -> Finder {
  require prefixes.all(prefix => prefix.size <= max_size)
  claim result.prefixes == prefixes

  // A state's fallback is the state of its word without the first byte.
  var words: List<List<u8>> = [[]], fallbacks: List<State> = [start]
  var moves = List<[State; 256]>()
  moves.reserve(1 + prefixes.sum(prefix => prefix.size))  // Growing could take twice the memory.
  while moves.size < words.size {
    invariant has_fallbacks(words, fallbacks, prefixes)
    invariant every state, done in moves { is_row_for(words[state], done, words, prefixes) }

    word = copy words[moves.size]
    var row = if moves.is_empty() { [start; 256] } else { moves[fallbacks[moves.size]] }
    prove every byte: u8 {
      row[byte] < words.size and words[row[byte]] == shorter_word(word, byte, prefixes)
    } by {
      if not moves.is_empty() { word_is_enough(word[1..], byte, prefixes) }
    }

    for tried, prefix in prefixes {
      invariant every byte: u8 {
        row[byte] < words.size
          and words[row[byte]]
            == if begins_one(word + [byte], prefixes[..tried]) {
              word + [byte]
            } else {
              shorter_word(word, byte, prefixes)
            }
      }

      if prefix.size <= word.size or not prefix.starts_with(word) { continue }

      byte = prefix[word.size]
      if words[row[byte]].size > word.size { continue }  // An earlier prefix has added this state.

      fallbacks.push(row[byte])
      row[byte] = State(words.size)
      words.push(word + [byte])
    }

    moves.push(row)
  }

  is_found = words.map(word => prefixes.any(prefix => word.ends_with(prefix)))
  Finder { prefixes: proof_only(prefixes), words: proof_only(words), moves, is_found }
}

spec fn has_fallbacks(words: [List<u8>], fallbacks: [State], prefixes: [List<u8>]) -> Bool {
  fallbacks.size == words.size and every state in 1..words.size {
    words[state].size > 0
      and fallbacks[state] < state
      and words[fallbacks[state]] == word_of(words[state][1..], prefixes)
  }
}

// The word after this byte, if no prefix begins with the two together.
spec fn shorter_word(word: [u8], byte: u8, prefixes: [List<u8>]) -> [u8] {
  claim result.size <= word.size

  word_of((word + [byte])[1..], prefixes)
}

pub fn Finder.after(self, state: State, byte: u8) -> State { @moves[state][byte] }

pub fn Finder.has_found(self, state: State) -> Bool { @is_found[state] }

// Returns the state after a block, or none if a prefix ends in it. A lookup has to wait for the one
// before it, so this follows several parts of the block side by side, which is much faster.
pub fn Finder.after_block(self, state: State, block: [u8], seen: ProofOnly<List<u8>>) -> State? {
  require block.size == block_size
  proved require @has_followed(state, seen)
  claim if result is some(later) {
    @has_followed(later, seen + block)
      and every end in 1..=block_size { not ends_in_one(seen + block[..end], @prefixes) }
  }

  var lanes = [state; lane_count]
  for lane in 1..lane_count {
    invariant every i in 0..lane { @has_followed(lanes[i], seen + block[..i * lane_size]) }

    lanes[lane] = @state_at(block, lane * lane_size, seen)
  }

  for step in 0..lane_size {
    // Each lane is in the state that one pass over the whole block would have at its place.
    invariant every i in 0..lane_count { @has_passed(lanes[i], seen, block, i * lane_size, step) }

    for lane in 0..lane_count {
      invariant every i in 0..lane_count {
        @has_passed(lanes[i], seen, block, i * lane_size, if i < lane { step + 1 } else { step })
      }

      proof passes_a_byte(self, lanes[lane], seen, block, lane * lane_size, step)
      lanes[lane] = @after(lanes[lane], block[lane * lane_size + step])
      if @has_found(lanes[lane]) { return none }
    }
  }

  lanes[lane_count - 1]
}

// A state depends only on the last `max_size` bytes.
fn Finder.state_at(self, block: [u8], end: Size, seen: ProofOnly<List<u8>>) -> State {
  require max_size <= end <= block.size
  claim @has_followed(result, seen + block[..end])

  tail = block[end - max_size..end]
  var state = start
  for done, byte in tail {
    proof follows_a_byte(self, state, tail[..done], byte)
    state = @after(state, byte)
  }

  proof word_is_near_the_end(seen + block[..end - max_size], tail, @prefixes)
  state
}

// Whether a lane that began at `from` in the block has gone `steps` bytes, and found no prefix.
spec fn Finder.has_passed(
  self,
  state: State,
  seen: [u8],
  block: [u8],
  from: Int,
  steps: Int,
) -> Bool {
  0 <= from <= from + steps <= block.size
    and @has_followed(state, seen + block[..from + steps])
    and every end in from + 1..=from + steps { not ends_in_one(seen + block[..end], @prefixes) }
}

proof fn passes_a_byte(
  finder: Finder,
  state: State,
  seen: [u8],
  block: [u8],
  from: Int,
  steps: Int,
) {
  require finder.has_passed(state, seen, block, from, steps), from + steps < block.size

  spec next = finder.after(state, block[from + steps])
  claim finder.has_found(next) or finder.has_passed(next, seen, block, from, steps + 1)

  at = from + steps
  follows_a_byte(finder, state, seen + block[..at], block[at])
  finds_every_prefix(finder, next, seen + block[..at + 1])
}

// What came before a text's word makes no difference to the next word.
proof fn word_is_enough(text: [u8], byte: u8, prefixes: [List<u8>]) {
  claim word_of(word_of(text, prefixes) + [byte], prefixes) == word_of(text + [byte], prefixes)

  if not text.is_empty() and not begins_one(text, prefixes) {
    word_is_enough(text[1..], byte, prefixes)
  }
}

proof fn word_is_near_the_end(earlier: [u8], text: [u8], prefixes: [List<u8>]) {
  require every prefix in prefixes { prefix.size <= text.size }
  claim word_of(earlier + text, prefixes) == word_of(text, prefixes)

  if not earlier.is_empty() { word_is_near_the_end(earlier[1..], text, prefixes) }
}

pub proof fn follows_a_byte(finder: Finder, state: State, text: [u8], byte: u8) {
  require finder.has_followed(state, text)
  claim finder.has_followed(finder.after(state, byte), text + [byte])
}

pub proof fn finds_every_prefix(finder: Finder, state: State, text: [u8]) {
  require finder.has_followed(state, text)
  claim finder.has_found(state) == ends_in_one(text, finder.prefixes)
}

// No prefix reaches back past a byte that's in none of them.
pub proof fn starts_again(finder: Finder, text: [u8], byte: u8) {
  require every prefix in finder.prefixes { not prefix.has(byte) }
  claim finder.has_followed(start, text + [byte])

  if not text.is_empty() { starts_again(finder, text[1..], byte) }
}
