import server/scenarios { becomes_true, count_files_containing }
import ./scenes {
  crash, download, ids_of, ids_under, path_of, send_dump, set_up, set_up_plain_crash,
  stripped_crash, with_server,
}

with scenarios

test "dumps are listed by application, build and signature, newest first" {
  with_server(() => {
    (admin, rig) = set_up()
    _ = admin.put("/apps/editor2", `{"rules":[]}`)
    other = send_dump(rig, crash(), "editor2", "1", "abort in a/b::c()").text_at("id")
    sent = [("1", "abort in a/b::c()"), ("1", "SIGSEGV"), ("10", "SIGSEGV"), ("1", "SIGSEGV")]
    ids = List.filled_by(
      4,
      i => send_dump(rig, crash("stack {i}"), "editor", sent[i].0, sent[i].1).text_at("id"),
    )

    for (query, expected) in [
      ("", "3210"),
      ("build=1", "310"),
      ("signature=SIGSEGV", "321"),
      ("build=1&signature=SIGSEGV", "31"),
      ("signature={"abort in a/b::c()".percent_encode()}", "0"),
      ("build=2", ""),
    ] {
      expect ids_under("editor", admin, "?{query}")
        == expected.bytes.map(digit => ids[Int(digit - '0')])
    }

    first = admin.get("/apps/editor/dumps?build=1&limit=2")
    expect ids_under("editor", admin, "?build=1&limit=2") == [ids[3], ids[1]]
    expect ids_under("editor", admin, "?build=1&from={first.text_at("next")}") == [ids[0]]

    expect admin.get("/apps/editor/dumps/{other}").status() == 404
    expect admin.get("/apps/shell/dumps").status() == 404
  })
}

test "deleting a dump deletes its file, and no other" {
  with_server(() => {
    (admin, rig) = set_up()
    (doomed, spared) = (send_dump(rig, crash("doomed")), send_dump(rig, crash("spared")))
    path = path_of(doomed)
    expect admin.get(path).body == doomed.body and count_files_containing("doomed") == 1

    expect admin.delete(path).status() == 204
    expect admin.delete(path).status() == 404 and download(admin, doomed).status() == 404
    expect becomes_true(1m, () => count_files_containing("doomed") == 0)
    expect download(admin, spared).bytes() == stripped_crash("spared")
  })
}

test "an empty or misspelled filter is refused" {
  with_server(() => {
    (admin, rig) = set_up()
    ids = ["b", "a"].map(build => send_dump(rig, crash(), build: build).text_at("id"))
    for (query, field) in [
      ("build=", "build"),
      ("build", "build"),
      ("build=a&signature=", "signature"),
    ] {
      reply = admin.get("/apps/editor/dumps?{query}")
      expect reply.status() == 400 and reply.text_at("field") == field
    }

    for query in ["sig=a", "Build=a"] {
      expect admin.get("/apps/editor/dumps?{query}").status() == 400
    }

    expect ids_under("editor", admin, "?build=a&from=&limit=1") == [ids[1]]
    expect ids_under("editor", admin, "?build=c").is_empty()
    expect ids_under("editor", admin) == ids.reversed()
  })
}

test "each part of a query narrows the list as it says, or else the list is refused" {
  with_server(() => {
    (admin, rig) = set_up()
    records = [("b", "b"), ("b", "a"), ("a", "b"), ("a", "a")].map(
      ((build, signature)) => send_dump(rig, crash(), "editor", build, signature)
    )

    // Each name as it's sent, and the field that it filters by, if any.
    slips = ["Signature", "builds", "build[]", "+build", "?build", "%ff", "machine"]
    filters = [("build", "build"), ("bu%69ld", "build"), ("signature", "signature")]
    for (name, field) in slips.map(slip => (slip, "")) + filters {
      for value in ["=a", "=", ""] {
        for (before, after) in [("", ""), ("limit=9&", ""), ("", "&from="), ("&", "&")] {
          query = "?{before}{name}{value}{after}"
          if field == "" or value != "=a" {
            expect admin.get("/apps/editor/dumps{query}").status() == 400
          } else {
            wanted = records.filter(record => record.text_at(field) == "a")
            expect ids_under("editor", admin, query) == ids_of(wanted.reversed())
          }
        }
      }
    }
  })
}

test "a filter that's given twice or is too long is refused, as is a limit that's out of range" {
  with_server(() => {
    (admin, _, stored) = set_up_plain_crash()
    for (query, field) in [
      (Text("build=1&build=2"), "build"),
      ("build=1&build=1", "build"),
      ("build={"b".repeat(1_001)}", "build"),
      ("limit=0", "limit"),
      ("limit=201", "limit"),
    ] {
      reply = admin.get("/apps/editor/dumps?{query}")
      expect reply.status() == 400 and reply.text_at("field") == field
    }

    expect ids_under("editor", admin, "?build={"b".repeat(1_000)}").is_empty()
    expect ids_under("editor", admin, "?limit=200") == ids_of([stored])
  })
}
