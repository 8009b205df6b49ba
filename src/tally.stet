// Takes the count of masked bytes from a file's stream to the change that saves the file's record.
//
// `attachments.create` is handed that change before the stream has begun, and the change can see
// nothing but the State. So the count waits there, in a table that isn't saved.
import codec
import server/rules
import ./note_rules { Rule, has_masks }
import ./state { database, State }

// It has no key if the rules have no mask, and then costs nothing.
pub unique type Tally { key: Text? } cleanup discard(key)

pub fn Tally.new(used: [Rule]) -> Tally {
  Tally { key: if has_masks(used) { codec.hex(Random.bytes(16)) } else { none } }
}

// Call this when the stream has ended.
pub fn Tally.post(self, bytes_masked: Size) {
  key = @key else return
  database.change(rules.no_caller(), (state, tx) => {
    tx.allow_when_full()  // Repeats and stripping add no record, so they work when memory is full.
    state.tallies.put(key, bytes_masked)
  })
}

pub fn Tally.collect(self, edit state: State) -> Size {
  key = @key else return 0
  bytes_masked =
    state.tallies.get(key) else panic("a file is saved only after its stream has ended")
  state.tallies.remove(key)
  bytes_masked
}

// A count is left over if its record wasn't saved.
fn discard(tally_key: Text?) {
  key = tally_key else return
  if not database.state().tallies.has(key) { return }

  database.change(rules.no_caller(), (state, _) => state.tallies.remove(key)) catch e {
    Log.line("a count of masked bytes stays in memory until the next start: {e}")
  }
}
