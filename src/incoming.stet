// Reads an upload from its source, and keeps a record of all of it for the proofs.
import error

// Returns the upload's next bytes, or none at its end.
pub type Source = fn() -> List<u8>? fails error.Error

pub type Incoming {
  pub readonly received: ProofOnly<List<u8>> = proof_only([]),
  pub readonly has_ended: Bool = false,
}

pub fn Incoming.new() -> Incoming { Incoming {} }

// The claims about "the whole upload" rest on this being the only call of the source.
pub fn Incoming.next(edit self, source: Source) -> List<u8>? {
  claim if succeeds and result is some(chunk) {
    not old @has_ended and not @has_ended and @received == old @received + chunk
  }

  claim if succeeds and result is none { @has_ended and @received == old @received }
  claim if fails { identical(self, old self) }

  if @has_ended { return none }

  chunk = source()
  if chunk is some(bytes) { @received = proof_only(@received + bytes) } else { @has_ended = true }
  chunk
}

// Adds chunks to `start` until it has `size` bytes, or the upload ends.
pub fn Incoming.fill(edit self, edit start: List<u8>, size: Size, source: Source) {
  proved require start == @received
  claim if succeeds { start == @received and (start.size >= size or @has_ended) }
  claim if succeeds {
    start.size >= (old start).size and start[..(old start).size] == old start
  }

  claim if fails { Incoming.next failed _ }

  while start.size < size and @next(source) is some(chunk) { start.append(chunk) }
}
