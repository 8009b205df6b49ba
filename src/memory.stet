// Divides the process's memory. Once three quarters of it are in use, the store refuses writes and
// the runtime stops large requests, so records and requests both stop well short of that.
import error
import settings
import ./rooms { Budget, Party, PoolSize }
import ./state { database, Dump, State }

pub data MemoryLimit { bytes: Size }

fn limit() -> Size { settings.Given<MemoryLimit>.get().bytes }

// What records and requests share. The rest is for connections, logins and errors in the estimates.
fn shared_bytes() -> Size { limit() / 8 * 5 }

// Records leave this much. From 256 MiB up, it's enough to strip any dump under any rules.
fn reserve() -> Size { min(limit() / 32 * 9, 72 << 20) }

// Requests have whatever the records aren't using yet.
pub fn budget_for(party: Party) -> Budget {
  spare = max(shared_bytes() - database.state().record_bytes(), reserve())
  tables = max(spare / 8 * 5, reserve())
  buffers = max(spare - tables, limit() / 32)
  Budget {
    party,
    buffers: PoolSize { bytes: buffers, kept_free: buffers / 4 },
    tables: PoolSize { bytes: tables, kept_free: reserve() },
  }
}

pub fn check_room_for_record(state: State, app: Str, dump: Dump) {
  if state.record_bytes() + dump.record_bytes(app) > shared_bytes() - reserve() {
    fail error.new(507, "the records have all the memory that they may", code: "memory")
  }
}
