// Masks the secrets in a dump's segments as the file arrives. A prefix covers each byte after it,
// up to the next NUL or the segment's end, and a covered byte becomes `*`.
import ./prefixes { Finder, State }
import ./ranges { Range, file_order }

pub type Masker {
  finder: Finder,

  // The segments that aren't empty, in the file's order, and the first that hasn't wholly passed.
  queue: List<Range>,
  next: Size = 0,

  // Once the finder has found a prefix, its state stays as it is until the cover ends.
  state: State = prefixes.start,

  input_size: Size = 0,

  // How many bytes it has changed.
  pub readonly bytes_masked: Size = 0,
}

pub fn Masker.new(segments: [Range], wanted: [List<u8>]) -> Masker {
  // With no prefix to look for, it doesn't look at the file at all.
  queue: List<Range> = if wanted.is_empty() {
    []
  } else {
    file_order(segments).map(i => segments[i])
  }

  Masker { finder: Finder(wanted), queue }
}

// Masks the file's next bytes.
pub fn Masker.push(edit self, edit chunk: [u8]) {
  var at: Size = 0
  while at < chunk.size { at += @pass_run(edit chunk[at..]) }
}

// Masks the first bytes that are all in one segment, or all in none, and returns how many there
// are.
fn Masker.pass_run(edit self, edit bytes: [u8]) -> Size {
  var size = min(bytes.size, prefixes.block_size)
  if @queue.get(@next) is some(segment) {
    if @input_size < segment.offset {
      size = min(size, Int(segment.offset) - @input_size)
    } else {
      left = Int(segment.end()) - @input_size
      size = min(size, left)
      @bytes_masked += mask(@finder, edit @state, edit bytes[..size])
      if size == left {
        @next += 1
        @state = prefixes.start
      }
    }
  }

  @input_size += size
  size
}

// Masks a segment's next bytes, and returns how many it changed.
fn mask(finder: Finder, edit state: State, edit bytes: [u8]) -> Size {
  // Most blocks have no secret.
  if bytes.size == prefixes.block_size
      and not finder.has_found(state)
      and finder.after_block(state, bytes) is some(later) {
    state = later
    return 0
  }

  var changed: Size = 0
  for at in 0..bytes.size {
    if not finder.has_found(state) {
      state = finder.after(state, bytes[at])
    } else if bytes[at] == 0 {
      state = prefixes.start
    } else {
      changed += Int(bytes[at] != '*')
      bytes[at] = '*'
    }
  }

  changed
}
