import sim

with Rooms = Ledger()

fn budget_of(party: Party) -> Budget {
  Budget {
    party,
    buffers: PoolSize { bytes: 8 << 20, kept_free: 2 << 20 },
    tables: PoolSize { bytes: 100, kept_free: 40 },
  }
}

// Returns how many seconds passed before there was room.
fn hold(party: Party, bytes: Size, time: Duration) -> Int {
  began = Clock.monotonic()
  _room = budget_of(party).wait_for(:tables, bytes)
  waited = Clock.monotonic() - began
  _ = tasks.sleep(time)
  waited.seconds()
}

fn in_turn(requests: [(Party, Size, Duration)]) -> List<Int> {
  sim.set_max_delay(0ms)
  tasks.map_index(requests.size, i => {
    _ = tasks.sleep(1ms * i)
    (party, bytes, time) = requests[i]
    hold(party, bytes, time + 100ms)
  })
}

test "a party waits in order, and leaves room for another" {
  (rig, other) = (Party.of_machine("rig-1"), Party.of_machine("rig-2"))
  expect in_turn([(rig, 30, 10s), (rig, 30, 20s), (rig, 30, 5s), (rig, 1, 1s), (other, 40, 1s)])
    == [0, 0, 10, 15, 0]
}

test "a request that's larger than its pool has it alone" {
  expect in_turn([(:downloads, 1, 10s), (:rewrites, 500, 10s), (:rewrites, 1, 1s)]) == [0, 10, 20]
}

test "a request gets 503 after an hour, and gives up its place" {
  {
    _room = budget_of(:downloads).wait_for(:tables, 100)
    expect hold(:rewrites, 1, 1s) fails error.Error { status: 503, .. }
  }

  expect hold(:rewrites, 100, 1s) == 0
}

test "a party whose line would take the tables' memory gets 503, and another still waits" {
  _room = budget_of(:rewrites).wait_for(:buffers, 1 << 20)
  refusals = tasks.map_index(70, i => {
    _ = tasks.sleep(1ms * i)
    began = Clock.monotonic()
    party: Party = if i < 69 { :rewrites } else { :downloads }
    _ = budget_of(party).wait_for(:buffers, 8 << 20) catch _ {
      return Clock.monotonic() - began < 1m
    }

    panic("the pool is never free")
  })

  expect refusals.count(is_at_once => is_at_once) == 12 and not refusals[69]
}
