// There are two secrets. Nobody may learn anything of a stripped note's bytes, and only engineers
// may learn anything of the stored dumps.
import server/scenarios { TestClient, anonymous, checkpoint, count_writes_containing }
import server/two_worlds
import ./samples { dump, note }
import ./scenes { crash, issue_key, secret, send_dump, set_up, with_key, with_server }

with scenarios

test "a stranger or another machine can't tell what a dump holds, or what it's filed under" {
  two_worlds.run(with_server, worlds => {
    (admin, rig) = set_up()
    other = with_key("rig-2", issue_key(admin, "rig-2"))
    _ = worlds.secretly_either(
      owner: admin,
      outsiders: [anonymous(), other],
      () => send_dump(rig, crash()),
      () => send_dump(rig, crash("another stack"), build: "2.0", signature: "SIGBUS"),
    )

    // A right guess at the dump, which is accepted, and one that's refused.
    expect send_dump(other, crash()).status() == 201
    expect send_dump(other, crash()[..170]).status() == 422
  })
}

fn crash_with_env(environment: Str) -> List<u8> {
  dump([note("ENV", 1, environment), note("CORE", 1, "registers")], [copy "the stack".bytes])
}

// The head ends at 152. The notes' offsets are at 60 and 112, and the segment's at 136.
fn refusals_of(rig: TestClient, environment: Str) -> List<Text> {
  file = crash_with_env(environment)
  var damaged = [140, 152, 160, 170, file.size - 1].map(size => copy file[..size])
  for (at, byte) in [(0, 0), (4, 2), (8, 3), (16, 0), (60, 100), (61, 1), (112, 152), (136, 153)] {
    var one = copy file
    one[at] = u8(byte)
    damaged.push(one)
  }

  damaged.map(bytes => {
    reply = send_dump(rig, bytes)
    expect reply.status() == 422
    reply.body
  })
}

test "what a stripped note holds makes no difference to the reply, even when it's a refusal" {
  with_server(() => {
    (_, rig) = set_up()
    since = checkpoint()
    decoy = "x".repeat(secret.size)

    // Even its length leaves no trace in the stored dump's size or hash.
    first = send_dump(rig, crash_with_env(secret))
    expect first.status() == 201
    for other in [decoy, "", "a longer {secret}"] {
      expect send_dump(rig, crash_with_env(other)).body == first.body
    }

    expect refusals_of(rig, secret) == refusals_of(rig, decoy)
    expect since.places_reached(secret).is_empty() and count_writes_containing(secret) == 0
  })
}
