// Makes a request wait until there's memory for it, since the runtime stops one that runs out.
// memory.stet says how much there is, and how much each request needs.
import error
import sha256
import tasks
import ./memory

// A request takes room for its buffers, and then for its masks and tables, once it has read how
// large those are. They're separate pools, so the requests that are waiting for the second kind
// can't have taken all of it.
pub type Pool = buffers | tables

// Each party waits in a line of its own. It holds no text, because to pass one to the ledger, the
// runtime may ask for room to copy all that the request holds.
pub type Party = machine(name_hash: u64) | downloads | rewrites

pub fn Party.of_machine(name: Str) -> Party { :machine(sha256.sha256(name).load_le64(0)) }

// A pool's size, and how much of that a busy party has to leave for the others.
pub data PoolSize { bytes: Size, kept_free: Size }

pub data Budget { party: Party, buffers: PoolSize, tables: PoolSize }

const max_wait = 1h

// `own` is what the party holds already, and `free` is what nobody does.
fn may_take(bytes: Size, own: Size, free: Int, kept_free: Size) -> Bool {
  claim if result { bytes <= free }
  claim if own == 0 and bytes <= free { result }

  // However many of a party's requests stall, they leave the others `kept_free`, or else seven
  // eighths of what there would be without that party.
  claim if result and own > 0 {
    free - bytes >= kept_free or 8 * (free - bytes) >= 7 * (free + own)
  }

  free - bytes >= if own == 0 { 0 } else { min(kept_free, 7 * (own + bytes)) }
}

data Place { pool: Pool, party: Party, id: u64 }

data Line { waiting: List<u64> = [], held: Map<u64, Size> = Map(), bytes: Size = 0 }
data Totals { waiting: Size = 0, bytes: Size = 0 }

pub type Ledger { lines: Map<(Pool, Party), Line> = Map(), totals: [Totals; 2] = [Totals {}; 2] }

pub fn Ledger.new() -> Ledger { Ledger {} }

const ledger_changed = tasks.Notify.new()

// Those who wait for buffers take memory too. Returns how much of it has to come from the tables'.
fn Ledger.overflow(self, budget: Budget) -> Size {
  buffers = @totals[Int(Pool.buffers)]
  max(buffers.bytes + buffers.waiting * memory.waiter_bytes - budget.buffers.bytes, 0)
}

// Returns false if too many are waiting, unless none of them is of this party.
fn Ledger.join(edit self, place: Place, budget: Budget) -> Bool {
  is_crowded = place.pool is :buffers and @overflow(budget) > memory.max_overflow(budget)
  edit line = @lines.get_or_insert((place.pool, place.party), Line {})
  if is_crowded and not line.waiting.is_empty() { return false }

  line.waiting.push(place.id)
  @totals[Int(place.pool)].waiting += 1
  true
}

fn Ledger.has_room(self, pool: Pool, bytes: Size, own: Size, budget: Budget) -> Bool {
  taken = @totals[Int(pool)].bytes
  if taken == 0 { return true }  // So a request that's larger than its pool has it alone.

  (size, lost) = if pool is :buffers {
    (budget.buffers, 0)
  } else {
    (budget.tables, @overflow(budget))
  }

  may_take(bytes, own, size.bytes - taken - lost, size.kept_free)
}

fn Ledger.try_take(edit self, place: Place, bytes: Size, budget: Budget) -> Bool {
  key = (place.pool, place.party)
  is_its_turn = @lines.get(key) is some(found)
    and found.waiting.first() == place.id
    and @has_room(place.pool, bytes, found.bytes, budget)
  if not is_its_turn { return false }

  edit line = @lines.get(key) else return false
  edit totals = @totals[Int(place.pool)]
  _ = line.waiting.remove(0)
  totals.waiting -= 1
  line.held[place.id] = bytes
  line.bytes += bytes
  totals.bytes += bytes
  if not line.waiting.is_empty() { ledger_changed.wake_all() }
  true
}

// It's safe to repeat, as a cleanup has to be.
fn Ledger.leave(edit self, place: Place) {
  key = (place.pool, place.party)
  edit line = @lines.get(key) else return
  edit totals = @totals[Int(place.pool)]
  if line.waiting.find(place.id) is some(at) {
    _ = line.waiting.remove(at)
    totals.waiting -= 1
  }

  if line.held.swap_remove(place.id) is some(bytes) {
    line.bytes -= bytes
    totals.bytes -= bytes
  }

  if line.waiting.is_empty() and line.held.is_empty() { _ = @lines.swap_remove(key) }
  ledger_changed.wake_all()
}

pub locked port Rooms = Ledger { join, try_take, leave }

pub unique type Room { place: Place } cleanup Rooms.leave(place)

pub fn Budget.wait_for(self, pool: Pool, bytes: Size) -> Room {
  place = Place { pool, party: @party, id: Random.bytes(8).load_le64(0) }
  room = Room { place }
  is_granted = Rooms.join(place, self)
    and ledger_changed.wait_until(max_wait, () => Rooms.try_take(place, bytes, self))
  if not is_granted { fail busy() }

  // Memory may be fuller than the ledger knows, as with a data folder from under a higher limit.
  if bytes > memory.small_request_bytes { refuse_if_short_of(bytes) }
  room
}

// Fails if this much more would reach the point where the runtime stops the larger requests.
pub fn refuse_if_short_of(bytes: Size) {
  if not memory.is_short_of(bytes) { return }

  // The runtime's figure may be from before the last request gave up its room.
  if tasks.sleep(50ms) is not :woke or memory.is_short_of(bytes) { fail busy() }
}

fn busy() -> error.Error {
  error.unavailable("there's no memory for it yet", code: "busy")
}
