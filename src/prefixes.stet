// Follows a text a byte at a time, and knows whenever it ends in one of some prefixes. Each byte
// takes one lookup, however many prefixes there are and whatever the text is. This is Aho and
// Corasick's automaton. extra/multi_search has one too, but shows a proof nothing of what it finds.

// A state stands for the longest end of the text so far that a prefix begins with. 200 prefixes of
// 100 bytes have at most 20,001 states.
pub type State = u16

pub const start: State = 0

pub type Finder {
  // For each state, the state after each byte, and whether a prefix has just ended.
  moves: List<[State; 256]>,
  is_found: List<Bool>,
}

pub fn Finder.new(prefixes: [List<u8>]) -> Finder {
  // A state's fallback is the state of its word without the first byte.
  var words: List<List<u8>> = [[]], fallbacks: List<State> = [start]
  var moves = List<[State; 256]>()
  while moves.size < words.size {
    word = copy words[moves.size]
    var row = if moves.is_empty() { [start; 256] } else { moves[fallbacks[moves.size]] }
    for prefix in prefixes {
      if prefix.size <= word.size or not prefix.starts_with(word) { continue }

      byte = prefix[word.size]
      if words[row[byte]].size > word.size { continue }  // An earlier prefix has added this state.

      fallbacks.push(row[byte])
      row[byte] = State(words.size)
      words.push(word + [byte])
    }

    moves.push(row)
  }

  Finder { moves, is_found: words.map(word => prefixes.any(prefix => word.ends_with(prefix))) }
}

pub fn Finder.after(self, state: State, byte: u8) -> State { @moves[state][byte] }

pub fn Finder.has_found(self, state: State) -> Bool { @is_found[state] }
