// Every figure and sum for memory, which README.md gives in round numbers. rooms.stet has the lines
// that requests wait in. test/bursts.py and test/full_server.py try the figures on the built
// server.
import error
import runtime
import settings
import ./note_rules { Rule }
import ./rooms { Budget, Party, PoolSize }
import ./state { database, Dump, State }

// What things take. Each of these is the most that was measured.

// An upload, apart from its masks and tables.
pub const upload_bytes = 224 << 10

// The chunks of a stored file's reader, its sender and the writing of a new file.
pub const reader_bytes = 1 << 20

// A request that's waiting for one of those two.
pub const waiter_bytes = 128 << 10

// A stream's tables, and what finds its masks. This is twice what it keeps, since a call of the
// store may ask for room to copy all of it.
pub fn table_bytes(head_size: Size, rules: [Rule]) -> Size {
  9 * head_size + 1_100 * rules.sum(rule => rule.mask?.size else 0)
}

// A record, with its keys in `DumpIndexes`.
pub fn record_bytes(app: Str, dump: Dump) -> Size {
  1_200 + 5 * (dump.build.size + dump.signature.size + dump.machine.size) + 16 * app.size
}

fn all_record_bytes(state: State) -> Size {
  state.apps.all().keys().sum(app => state.dumps.sum_by(it => it.app, app))
}

// How the limit is divided. The examples are for 256M, with no records yet.

pub data MemoryLimit { bytes: Size }

fn limit() -> Size { settings.Given<MemoryLimit>.get().bytes }

// What records and requests share (160 MiB). It's well short of where `is_short_of` begins, and the
// rest is for connections, logins and errors in the estimates.
fn shared_bytes() -> Size { limit() / 8 * 5 }

// Records leave this much for requests (72 MiB). From 256M up, it's enough to strip any dump under
// any rules, since `table_bytes` is 64 MiB for two full tables and 200 of the longest masks. A
// smaller limit gets the same share that 256M does.
fn reserve() -> Size { min(limit() / 32 * 9, 72 << 20) }

pub fn check_room_for_record(state: State, app: Str, dump: Dump) {
  if all_record_bytes(state) + record_bytes(app, dump) > shared_bytes() - reserve() {
    fail error.new(507, "the records have all the memory that they may", code: "memory")
  }
}

// Requests have whatever the records aren't using yet, in a pool for tables (100 MiB) and one for
// buffers (60 MiB). Each has a least size, so that requests still run on a full server.
pub fn budget_for(party: Party) -> Budget {
  spare = max(shared_bytes() - all_record_bytes(database.state()), reserve())
  tables = max(spare / 8 * 5, reserve())
  buffers = max(spare - tables, limit() / 32)
  Budget {
    party,
    buffers: PoolSize { bytes: buffers, kept_free: buffers / 4 },
    tables: PoolSize { bytes: tables, kept_free: reserve() },
  }
}

// How much of the tables' pool may go to requests that are waiting for buffers (62 MiB), which sets
// how many can wait. Even on a full server, what's left has room for 200 of the longest masks.
pub fn max_overflow(budget: Budget) -> Size { budget.tables.bytes / 8 * 5 }

// For memory that the pools don't know of, the runtime's own figure decides.

// Whether this much more would reach three quarters of the limit, where the store refuses writes
// and the runtime stops the larger requests.
pub fn is_short_of(bytes: Size) -> Bool {
  runtime.read(:memory) is some(used)
    and runtime.read(:memory_limit) is some(limit)
    and used + bytes > limit / 4 * 3
}

// A request that needs no more than this isn't refused by that figure, since the runtime still lets
// it run. It's a little over the 4 MiB that 200 masks of 20 bytes need, so a strip under those
// works in a data folder that was filled under a higher limit.
pub const small_request_bytes = 6 << 20

// A form's text fields are kept, up to 1 MiB of them, and `upload_bytes` has room for only a few.
// So a form that has taken more than this without giving any of its dump counts as having large
// ones. An ordinary form takes under 3 KB.
pub const small_fields_bytes = 64 << 10

// Such a form is read further only while this much is free. It's a margin for the many that may be
// growing at once, and is room for 32 of the largest.
pub const large_fields_margin = 32 << 20
