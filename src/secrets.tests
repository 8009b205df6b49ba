// Mask rules, through the whole server. mask_faults.tests has the crashes and the races.
import codec
import sha256
import server/scenarios {
  Reply, TestClient, count_files_containing, count_writes_containing, start, write_bytes,
}
import ./samples { dump, note }
import ./scenes {
  damage_dump, download, is_held_back, issue_key, log_in, numbers_in, raw_upload, send_dump,
  strip_again, with_key, with_server,
}

with scenarios

fn set_rules(admin: TestClient, rules: Str, app: Str = "editor") -> Reply {
  admin.put("/apps/{app}", "\{\"rules\":[{rules}]\}")
}

const first_rules = `{"owner":"ENV"},{"mask":"TOKEN="}`

fn set_up_masking() -> (TestClient, TestClient) {
  admin = log_in("admin")
  expect set_rules(admin, first_rules).json_at("rules") == "[{first_rules}]"
  (admin, with_key("rig-1", issue_key(admin, "rig-1")))
}

fn sent_a(token: Str = "abc") -> List<u8> {
  notes = [note("CORE", 1, "TOKEN=note"), note("ENV", 1, "TOKEN=abc")]
  dump(notes, ["LANG=C\0CI_TOKEN={token}\0PW=xy\0".into_bytes()])
}

fn stored_a(token: Str, password: Str) -> List<u8> {
  dump([note("CORE", 1, "TOKEN=note")], ["LANG=C\0CI_TOKEN={token}\0PW={password}\0".into_bytes()])
}

// Its third segment is at 8196, where the second ends.
fn dump_b(first: Str) -> List<u8> {
  var file = dump([], [first, "fTOK", "EN=g"].map(text => copy text.bytes))
  file.store_le64(72, 8196)
  file
}

fn sent_b() -> List<u8> { dump_b("TOKEN=a TOKEN=b\0token=c\0TOKEN=\0TOKEN=d*e") }

fn stored_b() -> List<u8> { dump_b("TOKEN=*********\0token=c\0TOKEN=\0TOKEN=***") }

fn dump_c(letter: Str) -> List<u8> {
  dump([], ["TOKEN={letter.repeat(3_145_728)}\0end".into_bytes()])
}

fn downloads_as(admin: TestClient, record: Reply, file: [u8]) -> Bool {
  download(admin, record).bytes() == file
    and record.text_at("sha256") == codec.hex(sha256.sha256(file))
}

test "an upload's secret is masked, and one that differs only there is a repeat" {
  with_server(() => {
    (admin, rig) = set_up_masking()
    a = send_dump(rig, sent_a())
    expect a.status() == 201 and numbers_in(a) == [1, 136, 1, 1, 3]
    expect downloads_as(admin, a, stored_a("***", "xy"))
    expect count_files_containing("TOKEN=abc") == 0 and count_writes_containing("TOKEN=abc") == 0

    // A repeat leaves the count as it was, even if it had fewer bytes to change.
    for token in ["xyz", "*y*"] {
      repeat = send_dump(rig, sent_a(token))
      expect repeat.status() == 200 and repeat.body == a.body
    }
  })
}

test "each segment is masked by itself, and a byte that was already a star isn't counted" {
  with_server(() => {
    (admin, rig) = set_up_masking()
    b = send_dump(rig, sent_b())
    expect b.status() == 201 and b.int_at("bytes_masked") == 11
    expect downloads_as(admin, b, stored_b())
  })
}

test "a long secret is masked, though the upload pauses inside its prefix" {
  with_server(() => {
    (admin, rig) = set_up_masking()
    request = raw_upload(rig, dump_c("x"))
    pause = request.find_bytes("EN=") else panic("the request has the prefix")
    _ = write_bytes("rig", request[..pause], 1s)
    expect write_bytes("rig", request[pause..], 5s).bytes().starts_with("HTTP/1.1 201")

    c = admin.get("/apps/editor/dumps/{admin.get("/apps/editor/dumps").text_at("dumps.0.id")}")
    expect c.int_at("bytes_masked") == 3_145_728 and downloads_as(admin, c, dump_c("*"))
  })
}

test "a mask that's too short or long, or has a star, a NUL or an owner, is refused" {
  with_server(() => {
    (admin, _) = set_up_masking()
    for rule in [
      `{"mask":"P="}`,
      `{"mask":"A*B="}`,
      `{"mask":"AB\u0000"}`,
      `{"mask":"TOKEN=","owner":"ENV"}`,
      "\{\"mask\":\"{"a".repeat(101)}\"\}",
    ] {
      expect set_rules(admin, rule).status() == 400
    }

    expect admin.get("/apps/editor").int_at("rules_version") == 1
    expect set_rules(admin, "\{\"mask\":\"{"a".repeat(100)}\"\}", "shell").status() == 200
  })
}

const more_rules = `{"owner":"ENV"},{"mask":"TOKEN="},{"mask":"PW="}`

test "a mask holds back just the dumps that it would change, and only while it stands" {
  with_server(() => {
    (admin, rig) = set_up_masking()
    (a, b, c) = (send_dump(rig, sent_a()), send_dump(rig, sent_b()), send_dump(rig, dump_c("x")))
    resumer = admin
      .with_header("range", "bytes=130-")
      .with_header("if-range", download(admin, a).header("etag"))

    expect set_rules(admin, more_rules).int_at("rules_version") == 2
    expect is_held_back(download(admin, a)) and is_held_back(download(resumer, a))
    expect downloads_as(admin, b, stored_b()) and downloads_as(admin, c, dump_c("*"))

    expect set_rules(admin, first_rules).int_at("rules_version") == 3
    expect downloads_as(admin, a, stored_a("***", "xy")) and download(resumer, a).status() == 206

    expect set_rules(admin, more_rules).int_at("rules_version") == 4
    expect is_held_back(download(admin, a))
    start([])
    expect is_held_back(download(admin, a))
  })
}

test "a search reaches the far end of a long dump, and damage on the way gets 503" {
  with_server(() => {
    (admin, rig) = set_up_masking()
    file = dump([], ["{".".repeat(3 << 20)}PW=x".into_bytes()])
    stored = send_dump(rig, file)
    _ = set_rules(admin, more_rules)
    expect is_held_back(download(admin, stored))

    // The last of these hides the prefix.
    damage_dump(stored.text_at("id"), :change_byte(each(0, 2 << 20, file.size - 2)))
    expect download(admin, stored).status() == 503 and strip_again(admin, stored).status() == 503
  })
}

test "stripping again masks what a new rule covers, and removing the rule brings nothing back" {
  with_server(() => {
    (admin, rig) = set_up_masking()
    (a, b) = (send_dump(rig, sent_a()), send_dump(rig, sent_b()))
    for rules in [more_rules, first_rules, more_rules] { _ = set_rules(admin, rules) }

    stripped = strip_again(admin, a)
    expect stripped.status() == 200 and stripped.text_at("id") == a.text_at("id")
    expect numbers_in(stripped) == [4, 136, 1, 1, 5]
    expect downloads_as(admin, stripped, stored_a("***", "**"))
    expect count_files_containing("PW=xy") == 0
    for again in [strip_again(admin, a), send_dump(rig, sent_a())] {
      expect again.status() == 200 and again.body == stripped.body
    }

    // A dump with nothing to mask keeps its very file, and no copy of it is made.
    (tag, writes) = (download(admin, b).header("etag"), count_writes_containing("token=c"))
    expect strip_again(admin, b).body == b.body.replace(`"rules_version":1`, `"rules_version":4`)
    expect download(admin, b).header("etag") == tag and count_writes_containing("token=c") == writes

    expect set_rules(admin, `{"owner":"ENV"}`).int_at("rules_version") == 5
    expect downloads_as(admin, stripped, stored_a("***", "**"))
    unmasked = send_dump(rig, sent_a())
    expect unmasked.status() == 201 and unmasked.int_at("bytes_masked") == 0
  })
}
