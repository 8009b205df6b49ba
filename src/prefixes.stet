// Follows a text a byte at a time, and knows whenever it ends in one of some prefixes. Each byte
// takes one lookup, however many prefixes there are and whatever the text is. This is Aho and
// Corasick's automaton. extra/multi_search has one too, but shows a proof nothing of what it finds.

// A state stands for the longest end of the text so far that a prefix begins with. 200 prefixes of
// 100 bytes have at most 20,001 states.
pub type State = u16

pub const start: State = 0

pub const max_size = 100

const lane_count = 8
const lane_size = 2_000
pub const block_size = lane_count * lane_size

pub type Finder {
  // For each state, the state after each byte, and whether a prefix has just ended.
  moves: List<[State; 256]>,
  is_found: List<Bool>,
}

pub fn Finder.new(prefixes: [List<u8>]) -> Finder {
  // A state's fallback is the state of its word without the first byte.
  var words: List<List<u8>> = [[]], fallbacks: List<State> = [start]
  var moves = List<[State; 256]>()
  while moves.size < words.size {
    word = copy words[moves.size]
    var row = if moves.is_empty() { [start; 256] } else { moves[fallbacks[moves.size]] }
    for prefix in prefixes {
      if prefix.size <= word.size or not prefix.starts_with(word) { continue }

      byte = prefix[word.size]
      if words[row[byte]].size > word.size { continue }  // An earlier prefix has added this state.

      fallbacks.push(row[byte])
      row[byte] = State(words.size)
      words.push(word + [byte])
    }

    moves.push(row)
  }

  Finder { moves, is_found: words.map(word => prefixes.any(prefix => word.ends_with(prefix))) }
}

pub fn Finder.after(self, state: State, byte: u8) -> State { @moves[state][byte] }

pub fn Finder.has_found(self, state: State) -> Bool { @is_found[state] }

// Returns the state after a block, or none if a prefix ends in it. A lookup has to wait for the one
// before it, so this follows several parts of the block side by side, which is much faster.
pub fn Finder.after_block(self, state: State, block: [u8]) -> State? {
  require block.size == block_size

  // A state depends only on the last `max_size` bytes.
  var lanes = [start; lane_count]
  lanes[0] = state
  for step in lane_size - max_size..lane_size {
    for lane in 1..lane_count {
      lanes[lane] = @after(lanes[lane], block[(lane - 1) * lane_size + step])
    }
  }

  for step in 0..lane_size {
    for lane in 0..lane_count {
      lanes[lane] = @after(lanes[lane], block[lane * lane_size + step])
      if @has_found(lanes[lane]) { return none }
    }
  }

  lanes[lane_count - 1]
}
