// A repeat is a good copy of a stored dump, so it mends a file that the disk has damaged.
import server/scenarios
import ./scenes {
  Damage, crash, damage_dump, download, send_dump, set_up, stripped_crash, with_server,
}

with scenarios

test "a repeat mends a stored file that's changed, cut short or removed" {
  with_server(() => {
    (admin, rig) = set_up()
    first = send_dump(rig, crash())
    how: Damage = each(:change_byte(110), :cut_short(110), :remove)
    damage_dump(first.text_at("id"), how)
    expect download(admin, first).status() == 503

    repeat = send_dump(rig, crash())
    expect repeat.status() == 200 and repeat.body == first.body
    expect download(admin, first).status() == 200
    expect download(admin, first).bytes() == stripped_crash()
  })
}
