// Copies some ranges of a file as it arrives, and leaves out everything between them.
import ./ranges { Range, file_order, none_overlap }

// `size` bytes at `from` in the input, which go to `to` in the output.
data Piece { from: Size, to: Size, size: Size }

pub type Packer {
  // Where each range is in the input, and where it will be in the output.
  pub readonly sources: List<Range>,
  pub readonly targets: List<Range>,

  // The ranges that aren't empty, in the file's order, and the first that isn't wholly copied.
  pieces: List<Piece>,
  next: Size = 0,

  pub readonly input_size: Size = 0,

  // All that has been pushed, and all that has been returned.
  pub readonly input: ProofOnly<List<u8>> = proof_only([]),
  pub readonly output: ProofOnly<List<u8>> = proof_only([]),
}
  claim none_overlap(@sources) and is_plan(@sources, @targets, @pieces)
  claim @input_size == @input.size and @next <= @pieces.size
  claim every j in 0..@next { @pieces[j].from + @pieces[j].size <= @input.size }
  claim if @next < @pieces.size {
    piece = @pieces[@next]
    @input.size < piece.from + piece.size
      and @output.size == piece.to + max(@input.size - piece.from, 0)
  } else {
    @output.size == end_of(@pieces)
  }
  claim every piece in @pieces { is_copied_so_far(piece, @input, @output) }

spec fn end_of(pieces: [Piece]) -> Int {
  if pieces.last() is some(last) { last.to + last.size } else { 0 }
}

// Whether the pieces are in order in the input, and follow one another with no gap in the output.
spec fn are_packed(pieces: [Piece]) -> Bool {
  every j in 0..pieces.size {
    pieces[j].size > 0
      and pieces[j].to == (if j == 0 { 0 } else { pieces[j - 1].to + pieces[j - 1].size })
      and every i in 0..j {
        pieces[i].from + pieces[i].size <= pieces[j].from
          and pieces[i].to + pieces[i].size <= pieces[j].to
      }
  }
}

spec fn moves(piece: Piece, source: Range, target: Range) -> Bool {
  piece.from == source.offset and piece.to == target.offset and piece.size == source.size
}

// Whether each range that isn't empty has a piece, and each piece has a range.
spec fn is_plan(sources: [Range], targets: [Range], pieces: [Piece]) -> Bool {
  are_packed(pieces)
    and targets.size == sources.size
    and (every i in 0..sources.size {
      targets[i].size == sources[i].size
        and if sources[i].size == 0 {
          targets[i].offset == 0
        } else {
          any piece in pieces { moves(piece, sources[i], targets[i]) }
        }
    })
    and every piece in pieces {
      any i in 0..sources.size { moves(piece, sources[i], targets[i]) }
    }
}

spec fn is_copied_so_far(piece: Piece, input: [u8], output: [u8]) -> Bool {
  every k in 0..piece.size {
    if piece.from + k < input.size {
      piece.to + k < output.size and output[piece.to + k] == input[piece.from + k]
    }
  }
}

// The ranges keep their order in the file, so that no byte has to wait in memory for a later one.
pub fn Packer.new(sources: [Range]) -> Packer {
  proved require none_overlap(sources)
  claim result.sources == sources and result.input == [] and result.output == []

  var targets = sources.map(source => Range { offset: 0, size: source.size })
  var pieces = List<Piece>(), to: Size = 0
  order = file_order(sources)
  for done, index in order {
    invariant pieces.size == done and targets.size == sources.size
    invariant are_packed(pieces) and to == end_of(pieces)
    invariant every j in 0..done { moves(pieces[j], sources[order[j]], targets[order[j]]) }
    invariant every i in 0..sources.size {
      targets[i].size == sources[i].size and (sources[i].size > 0 or targets[i].offset == 0)
    }

    piece = Piece { from: Int(sources[index].offset), to, size: Int(sources[index].size) }
    targets[index].offset = u64(to)
    pieces.push(piece)
    to += piece.size
  }

  Packer { sources, targets, pieces }
}

// Takes the input's next bytes, and returns those that are in a range.
pub fn Packer.push(edit self, chunk: [u8]) -> List<u8> {
  claim @input == old @input + chunk and @output == old @output + result
  claim @sources == old @sources and @targets == old @targets

  var kept = List<u8>(), at: Size = 0
  while at < chunk.size {
    (size, is_kept) = @pass_run(chunk[at..])
    if is_kept { kept.extend(chunk[at..at + size]) }
    at += size
  }

  kept
}

// Moves past the first bytes that are all in one piece, or all in none. Returns how many there are,
// and whether they're in a piece.
fn Packer.pass_run(edit self, bytes: [u8]) -> (Size, Bool) {
  claim result.0 <= bytes.size and @input == old @input + bytes[..result.0]
  claim @output == if result.1 { old @output + bytes[..result.0] } else { old @output }
  claim @sources == old @sources and @targets == old @targets

  var size = bytes.size, is_kept = false
  if @pieces.get(@next) is some(piece) {
    is_kept = @input_size >= piece.from
    left = if is_kept { piece.from + piece.size - @input_size } else { piece.from - @input_size }
    size = min(size, left)
    if is_kept and size == left { @next += 1 }
  }

  @input_size += size
  @input = proof_only(@input + bytes[..size])
  if is_kept { @output = proof_only(@output + bytes[..size]) }
  (size, is_kept)
}

// Whether `target` in the output has the same bytes as `source` in the input.
pub spec fn has_same_bytes(output: [u8], target: Range, input: [u8], source: Range) -> Bool {
  target.size == source.size
    and source.offset + source.size <= input.size
    and target.offset + target.size <= output.size
    and every k in 0..source.size { output[target.offset + k] == input[source.offset + k] }
}

pub spec fn covers(range: Range, at: Int) -> Bool { range.offset <= at < range.offset + range.size }

// Whether the output's byte `at` is in `target`, and is the input's at the same place in `source`.
pub spec fn is_copied_from(
  output: [u8],
  at: Int,
  target: Range,
  input: [u8],
  source: Range,
) -> Bool {
  from = source.offset + at - target.offset
  0 <= at < output.size
    and covers(target, at)
    and covers(source, from)
    and from < input.size
    and output[at] == input[from]
}

// Once the input has reached the end of every range, the output has them all, and nothing else.
pub proof fn output_is_the_ranges(packer: Packer) {
  require every source in packer.sources { source.offset + source.size <= packer.input.size }
  claim packer.targets.size == packer.sources.size
  claim every i in 0..packer.sources.size {
    has_same_bytes(packer.output, packer.targets[i], packer.input, packer.sources[i])
  }

  claim none_overlap(packer.targets)
  claim every at in 0..packer.output.size {
    any target in packer.targets { covers(target, at) }
  }
}

// However little of the input has come, each byte of the output is from its place in a range.
pub proof fn output_is_from_the_ranges(packer: Packer, at: Int) {
  require 0 <= at < packer.output.size
  claim any i in 0..packer.sources.size {
    is_copied_from(packer.output, at, packer.targets[i], packer.input, packer.sources[i])
  }

  piece = packer.pieces[piece_at(packer.pieces, at)]
  prove piece.from + at - piece.to < packer.input.size
  prove packer.output[at] == packer.input[piece.from + (at - piece.to)]
  prove any i in 0..packer.sources.size { moves(piece, packer.sources[i], packer.targets[i]) }
}

// Returns the index of the piece that has the output's byte `at`.
spec fn piece_at(pieces: [Piece], at: Int) -> Int {
  require are_packed(pieces), 0 <= at < end_of(pieces)
  claim 0 <= result < pieces.size
    and pieces[result].to <= at < pieces[result].to + pieces[result].size

  last = pieces.size - 1
  if pieces[last].to <= at { last } else { piece_at(pieces[..last], at) }
}
