// Reads a dump from a stream and gives the stripped dump as another. Only the head and one chunk
// are in memory at a time, and a stripped note's or a masked secret's bytes go no further than
// here.
import error
import ./container { BadHeader, EntryId, Head, has_usable_header, is_head_of }
import ./incoming { Incoming, Source }
import ./memory
import ./note_rules { Rule, is_forbidden }
import ./rooms { Budget, Room }
import ./stripping { Stripper, has_nothing_to_mask, is_stripped }
import ./table_check { BadEntry, first_bad_entry, is_first_bad }

pub type Intake {
  pub readonly upload: Incoming,
  pub readonly stripper: Stripper,

  // All that `next` has returned, and what it has still to return of the chunks that held the head.
  pub readonly given: ProofOnly<List<u8>> = proof_only([]),
  waiting: List<u8>,

  room: Room,
}
  claim @stripper.uploaded_file() == @upload.received
  claim @stripper.stored_file() == @given + @waiting
  claim is_head_of(@stripper.original, @upload.received)
  claim @stripper.original.size <= @upload.received.size

// Whether the upload has ended, and all that `next` has returned is that upload stripped by
// `rules`.
pub spec fn Intake.has_stripped_by(self, rules: [Rule]) -> Bool {
  @upload.has_ended
    and is_stripped(@given, @stripper.stored, @upload.received, @stripper.original, rules)
}

// Whether the rules name none of the upload's notes, and would change no byte of it that has come.
spec fn Intake.is_clean_so_far(self, rules: [Rule]) -> Bool {
  (every note in @stripper.original.notes { not is_forbidden(rules, note) })
    and has_nothing_to_mask(@upload.received, @stripper.original, rules)
}

// `source` has to fail rather than give more than `max_size` bytes.
pub fn Intake.start(rules: [Rule], max_size: Size, budget: Budget, source: Source) -> Intake {
  claim if succeeds { result.stripper.rules == rules and result.given == [] }

  // A sound dump isn't refused, since each of the last two has to show what's wrong with it.
  claim if fails {
    Incoming.next failed _ or Budget.wait_for failed _ or header_error called or entry_error called
  }

  var upload = Incoming(), start = List<u8>()
  upload.fill(edit start, container.header_size, source)
  size = container.head_size(start) catch problem { fail header_error(problem, upload) }
  room = budget.wait_for(:tables, memory.table_bytes(size, rules))
  upload.fill(edit start, size, source)
  head = container.read_head(start) catch problem { fail header_error(problem, upload) }
  if Stripper.start(head, rules, max_size) is some((fresh, head_bytes)) {
    var stripper = fresh
    kept = stripper.push(start)
    waiting = head_bytes + kept
    return Intake { upload, stripper, waiting, room }
  }

  // An earlier entry may turn out to be outside the file, so the refusal waits for its size.
  var file_size: Size = start.size
  loop {
    invariant file_size == upload.received.size and is_head_of(head, upload.received)
    invariant upload.has_ended or head.size <= file_size

    spec earlier = upload.received
    chunk = upload.next(source) else break
    proof container.head_outlasts_more_bytes(head, earlier, chunk)
    file_size += chunk.size
  }

  bad = first_bad_entry(head, file_size) else panic("a smaller file is no sounder")
  fail entry_error(bad, head, upload)
}

// Returns the stripped dump's next bytes, or none at its end. It reads on past what isn't kept.
pub fn Intake.next(edit self, source: Source) -> List<u8>? {
  claim @stripper.rules == old @stripper.rules and @stripper.original == old @stripper.original
  claim if succeeds {
    @given == if result is some(bytes) { old @given + bytes } else { old @given }
  }

  claim if succeeds and result is some(bytes) { not bytes.is_empty() }
  claim if fails { Incoming.next failed _ or entry_error called }

  // Whatever becomes of the upload, what's given is the start of a file that holds no secret.
  claim @stripper.has_leaked_nothing() by { stripping.nothing_ever_leaks(@stripper) }

  // A file is saved only once its stream has ended.
  claim if succeeds and result is none { @has_stripped_by(@stripper.rules) }

  var bytes = replace(edit @waiting, [])
  while bytes.is_empty() {
    spec earlier = @upload.received
    chunk = @upload.next(source) else {
      if @stripper.refusal() is some(bad) { fail entry_error(bad, @stripper.original, @upload) }
      proof stripping.a_sound_dump_is_stripped(@stripper)
      return none
    }

    proof container.head_outlasts_more_bytes(@stripper.original, earlier, chunk)
    bytes = @stripper.push(chunk)
  }

  @given = proof_only(@given + bytes)
  bytes
}

pub fn Intake.notes_lost(self) -> Size {
  claim (result == 0)
    == every note in @stripper.original.notes { not is_forbidden(@stripper.rules, note) }

  @stripper.original.notes.size - @stripper.notes_kept
}

pub fn Intake.bytes_masked(self) -> Size { @stripper.bytes_masked() }

// Returns whether stripping a stored dump would take a note from it, or change a byte of it. If it
// wouldn't, all of the dump has been read.
pub fn would_change(rules: [Rule], size: Size, budget: Budget, source: Source) -> Bool {
  claim Intake.start.calls.size <= 1
  claim if succeeds and not result {
    any Intake.next(stream) returned none {
      stream.upload.has_ended and stream.is_clean_so_far(rules)
    }
  }

  claim if succeeds and result {
    (any Intake.start returned stream { not stream.is_clean_so_far(rules) })
      or any Intake.next(stream) returned _ { not stream.is_clean_so_far(rules) }
  }

  var intake = Intake.start(rules, size, budget, source)
  if intake.notes_lost() > 0 or intake.bytes_masked() > 0 { return true }

  loop {
    invariant intake.stripper.rules == rules
    invariant every note in intake.stripper.original.notes { not is_forbidden(rules, note) }

    chunk = intake.next(source)
    if intake.bytes_masked() > 0 { return true }
    if chunk is none { return false }
  }
}

fn header_error(problem: BadHeader, _upload: Incoming) -> error.Error {
  proved require _upload.has_ended or _upload.received.size >= container.header_size
  proved require not has_usable_header(_upload.received)

  match problem {
    :not_a_dump => error.new(422, "the file doesn't begin with a dump's header", code: "{problem}")
    :unknown_version => error.new(422, "only version 1 of the format is known", code: "{problem}")
    :too_many_entries =>
      error.new(413, "a table can have {container.max_entries} entries at most", code: "{problem}")
  }
}

fn entry_error(bad: BadEntry, _head: Head, _upload: Incoming) -> error.Error {
  // The entry that's named is the first bad one of the whole upload.
  proved require _upload.has_ended and is_head_of(_head, _upload.received)
  proved require is_first_bad(bad, _head, _upload.received.size)

  reason: error.Sentence = match bad.fault {
    :outside_file => "its range isn't inside the file"
    :overlaps_head => "its range overlaps the header or the tables"
    :overlaps(other) => "its range overlaps that of {name_of(other)}"
    :miscounted => "the table's count doesn't match its entries"
  }

  error.with_field(error.new(422, reason, code: "bad_entry"), "{name_of(bad.entry)}")
}

fn name_of(entry: EntryId) -> error.Sentence {
  match entry {
    :note(i) => "notes[{i}]"
    :segment(i) => "segments[{i}]"
  }
}
