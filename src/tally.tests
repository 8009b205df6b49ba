import system { FakeDisk }
import server/saved_state

with Fs, Disk, FileInfo, FileControl = FakeDisk.new()

test "a count reaches its own change, and isn't kept whether or not it's collected" {
  with saved_state.Store = database.open_in("data") {
    {
      (saved, refused) = (Tally([Rule { mask: "PW=" }]), Tally([Rule { mask: "PW=" }]))
      saved.post(3)
      refused.post(4)
      expect database.change(rules.no_caller(), (state, _) => saved.collect(edit state)) == 3
      expect database.state().tallies.size() == 1
    }

    expect database.state().tallies.size() == 0
  }
}
