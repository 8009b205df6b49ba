// Divides the process's memory. Once three quarters of it are in use, the store refuses writes and
// the runtime stops large requests, so records have to stop well short of that.
import error
import settings
import ./state { Dump, State }

pub data MemoryLimit { bytes: Size }

fn limit() -> Size { settings.Given<MemoryLimit>.get().bytes }

// From 256 MiB up, this leaves room to strip any dump under any rules.
fn max_record_bytes() -> Size { max(limit() / 8 * 3, limit() / 8 * 5 - (64 << 20)) }

pub fn check_room_for_record(state: State, app: Str, dump: Dump) {
  if state.record_bytes() + dump.record_bytes(app) > max_record_bytes() {
    fail error.new(507, "the records have all the memory that they may", code: "memory")
  }
}
