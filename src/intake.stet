// Reads a dump from a stream and gives the stripped dump as another. Only the head and one chunk
// are in memory at a time, and a stripped note's bytes go no further than here.
import error
import streams
import ./container { BadHeader, EntryId, Head }
import ./note_rules { Rule }
import ./stripping { Stripper }
import ./table_check { BadEntry, first_bad_entry, is_sound }

// Returns the upload's next bytes, or none at its end.
type Source = fn() -> List<u8>? fails error.Error

pub type Intake {
  pub readonly stripper: Stripper,
  unread: streams.Buffer,
  is_head_sent: Bool = false,
}

// `source` has to fail rather than give more than `max_size` bytes.
pub fn Intake.start(rules: [Rule], max_size: Size, source: Source) -> Intake {
  var unread = streams.Buffer.new()
  head = read_head(edit unread, source) catch BadHeader(problem) { fail header_error(problem) }
  if Stripper.start(head, rules, max_size) is some(stripper) { return Intake { stripper, unread } }

  // An earlier entry may turn out to be outside the file, so the refusal waits for its size.
  var file_size: Size = 0
  while unread.next(source) is some(chunk) { file_size += chunk.size }
  fail entry_error(first_bad_entry(head, file_size) else panic("a smaller file is no sounder"))
}

fn read_head(edit unread: streams.Buffer, source: Source) -> Head {
  _ = unread.fill(container.header_size, source)
  _ = unread.fill(container.head_size(unread.buffered()), source)
  container.read_head(unread.buffered())
}

// Returns the stripped dump's next bytes, or none at its end.
pub fn Intake.next(edit self, source: Source) -> List<u8>? {
  // A file is saved only once its stream has ended, and this one ends only if the dump is sound.
  claim if succeeds and result is none {
    is_sound(@stripper.original, @stripper.uploaded_file().size)
  }

  if not replace(edit @is_head_sent, true) { return copy @stripper.head_bytes }
  if @unread.next(source) is some(chunk) { return @stripper.push(chunk) }
  if @stripper.refusal() is some(bad) { fail entry_error(bad) }
  none
}

fn header_error(problem: BadHeader) -> error.Error {
  match problem {
    :not_a_dump => error.new(422, "the file doesn't begin with a dump's header", code: "{problem}")
    :unknown_version => error.new(422, "only version 1 of the format is known", code: "{problem}")
    :too_many_entries =>
      error.new(413, "a table can have {container.max_entries} entries at most", code: "{problem}")
  }
}

fn entry_error(bad: BadEntry) -> error.Error {
  reason: error.Sentence = match bad.fault {
    :outside_file => "its range isn't inside the file"
    :overlaps_head => "its range overlaps the header or the tables"
    :overlaps(other) => "its range overlaps that of {name_of(other)}"
    :miscounted => "the table's count doesn't match its entries"
  }

  error.with_field(error.new(422, reason, code: "bad_entry"), "{name_of(bad.entry)}")
}

fn name_of(entry: EntryId) -> error.Sentence {
  match entry {
    :note(i) => "notes[{i}]"
    :segment(i) => "segments[{i}]"
  }
}
