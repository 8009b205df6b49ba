// Runs drawn histories of two applications beside a plain model of NOTES.md's rules. After each
// step, every stored dump has to be listed and download just as the model says.
import codec
import sha256
import server/scenarios { Reply, TestClient, start }
import ./samples { SampleNote, count_changes, dump, masked, note }
import ./scenes { Damage, damage_dump, send_dump, set_up, with_server }

with scenarios

// Which of four notes a dump has, or which of four rules or masks an application has.
type Choice = [Bool; 4]

// A u8 picks one of the stored dumps. Rules and new uploads go to one application until a `switch`.
type Step =
  | set_rules(Choice)
  | set_masks(Choice)
  | upload(Choice, Bool)
  | resend(u8)
  | strip(u8)
  | strip_all
  | move(u8, Bool)
  | switch
  | damage(u8, Damage)
  | restart

fn chosen<T: Copy>(choice: Choice, from: [T]) -> List<T> {
  [0, 1, 2, 3].filter(i => choice[i]).map(i => from[i])
}

fn all_notes() -> List<SampleNote> {
  [note("CORE", 1, "regs"), note("CORE", 6, "auxv"), note("ENV", 1, "A=b"), note("LINUX", 6, "")]
}

const all_rules: List<Text> = [
  `{"owner":"ENV"}`,
  `{"type":6}`,
  `{"owner":"CORE","type":1}`,
  `{"owner":"CORE","type":6}`,
]

fn is_named_by(rules: Choice, it: SampleNote) -> Bool {
  (rules[0] and it.owner == "ENV")
    or (rules[1] and it.note_type == 6)
    or (rules[2] and it.owner == "CORE" and it.note_type == 1)
    or (rules[3] and it.owner == "CORE" and it.note_type == 6)
}

// One of these is inside another, one follows another's secret, and one is only in a note.
const all_masks: List<Text> = ["CI_TOKEN=", "TOK", "PW=", "reg"]

fn memory_with(token: Str) -> List<u8> { "CI_TOKEN={token} PW=c\0the stack\0PW=d".into_bytes() }

data Contents { notes: List<SampleNote>, memory: List<u8> }

fn Contents.file(self, gap: Str = "") -> List<u8> {
  dump(@notes, [@memory], gap, is_reversed: true)
}

const app_names: List<Text> = ["editor", "viewer"]

type AppIndex = Int where 0 <= it <= 1

data Stored {
  app: AppIndex,
  id: Text,
  received_at: Text,
  rules_version: Int,
  sent: Contents,
  now: Contents,
  is_damaged: Bool = false,
}

fn Stored.path(self) -> Text { "/apps/{app_names[@app]}/dumps/{@id}" }

fn Stored.check_record(self, reply: Reply, at: Str = "") {
  file = @now.file()
  expect reply.text_at("{at}app") == app_names[@app]
  expect reply.text_at("{at}id") == @id and reply.text_at("{at}received_at") == @received_at
  expect reply.int_at("{at}rules_version") == @rules_version
  expect reply.int_at("{at}notes_kept") == @now.notes.size
  expect reply.int_at("{at}notes_stripped") == @sent.notes.size - @now.notes.size
  expect reply.int_at("{at}bytes_masked") == count_changes(@sent.memory, @now.memory)
  expect reply.int_at("{at}size") == file.size
  expect reply.text_at("{at}sha256") == codec.hex(sha256.sha256(file))
}

data App {
  rules: Choice = [true, false, false, false],
  masks: Choice = [false; 4],
  rules_version: Int = 1,
}

fn App.stripped(self, contents: Contents) -> Contents {
  Contents {
    notes: contents.notes.filter(it => not is_named_by(@rules, it)),
    memory: masked(contents.memory, chosen(@masks, all_masks)),
  }
}

// The oldest dump comes first.
data Model {
  admin: TestClient,
  rig: TestClient,
  apps: List<App> = [App {}, App {}],
  in_use: AppIndex = 0,
  dumps: List<Stored> = [],
}

fn Model.pick(self, number: u8) -> Size? {
  if @dumps.is_empty() { none } else { Int(number) % @dumps.size }
}

fn Model.take_step(edit self, step: Step) {
  match step {
    :set_rules(choice) => @set_rules(choice, @apps[@in_use].masks)
    :set_masks(choice) => @set_rules(@apps[@in_use].rules, choice)
    :upload(choice, has_star) => @upload(@in_use, Contents {
      notes: chosen(choice, all_notes()),
      memory: memory_with(if has_star { "a*" } else { "ab" }),
    })
    :resend(number) => {
      stored = @dumps[@pick(number) else return]
      @upload(stored.app, stored.sent)
    }
    :strip(number) => @strip(@pick(number) else return)
    :strip_all => for index in 0..@dumps.size { @strip(index) }
    :move(number, may_strip) => @move(@pick(number) else return, may_strip)
    :switch => @in_use = 1 - @in_use
    :damage(number, how) => {
      edit stored = @dumps[@pick(number) else return]
      if not stored.is_damaged { damage_dump(stored.id, how) }
      stored.is_damaged = true
    }
    :restart => start([])
  }
}

fn Model.set_rules(edit self, rules: Choice, masks: Choice) {
  mask_rules = chosen(masks, all_masks).map(mask => "\{\"mask\":\"{mask}\"\}")
  listed = (mask_rules + chosen(rules, all_rules)).join(",")
  expect @admin.put("/apps/{app_names[@in_use]}", "\{\"rules\":[{listed}]\}").status() == 200
  edit app = @apps[@in_use]
  if (rules, masks) != (app.rules, app.masks) { app.rules_version += 1 }
  (app.rules, app.masks) = (rules, masks)
}

fn Model.upload(edit self, app: AppIndex, sent: Contents) {
  reply = send_dump(@rig, sent.file(gap: "--"), app_names[app])
  (now, rules_version) = (@apps[app].stripped(sent), @apps[app].rules_version)
  if @dumps.find_where(stored => stored.app == app and stored.now == now) is some(first) {
    @dumps[first] = Stored { ..@dumps[first], rules_version, is_damaged: false }
    expect reply.status() == 200
    @dumps[first].check_record(reply)
  } else {
    expect reply.status() == 201
    (id, received_at) = (reply.text_at("id"), reply.text_at("received_at"))
    @dumps.push(Stored { app, id, received_at, rules_version, sent, now })
  }
}

fn Model.strip(edit self, index: Size) {
  stored = @dumps[index]
  reply = @admin.post("{stored.path()}/strip", "")
  expect reply.status() == if stored.is_damaged { 503 } else { 200 }
  if stored.is_damaged { return }

  app = @apps[stored.app]
  @dumps[index] = Stored {
    ..stored,
    rules_version: app.rules_version,
    now: app.stripped(stored.now),
  }

  @dumps[index].check_record(reply)
}

fn Model.move(edit self, index: Size, may_strip: Bool) {
  stored = @dumps[index]
  to: AppIndex = 1 - stored.app
  now = @apps[to].stripped(@apps[stored.app].stripped(stored.now))
  consent = if may_strip { `,"strip":true` } else { "" }
  reply = @admin.post("{stored.path()}/move", "\{\"to\":\"{app_names[to]}\"{consent}\}")
  if now != stored.now and not may_strip {
    // If it's damaged too, the refusal is for whichever the move meets first.
    if stored.is_damaged and reply.status() == 503 { return }
    expect reply.status() == 409 and reply.text_at("error") == "would_strip"
    return
  }

  expect reply.status() == if stored.is_damaged { 503 } else { 200 }
  if stored.is_damaged { return }

  @dumps[index] = Stored { ..stored, app: to, rules_version: @apps[to].rules_version, now }
  @dumps[index].check_record(reply)
  expect @admin.get(stored.path()).status() == 404
}

fn Model.check_download(self, stored: Stored, edit tags: Map<Text, Text>) {
  whole = @admin.get("{stored.path()}/file")
  if whole.status() == 200 { tags[stored.id] = whole.header("etag") }
  resumed = @admin
    .with_header("range", "bytes=20-")
    .with_header("if-range", tags.get(stored.id) else panic("a new dump can be downloaded"))
    .get("{stored.path()}/file")

  if stored.is_damaged {
    expect whole.status() == 503 and resumed.status() == 503
  } else if @apps[stored.app].stripped(stored.now) != stored.now {
    for reply in [whole, resumed] {
      expect reply.status() == 409 and reply.text_at("error") == "needs_stripping"
    }
  } else {
    expect whole.status() == 200 and whole.bytes() == stored.now.file()
    expect resumed.status() == 206 and resumed.bytes() == stored.now.file()[20..]
  }
}

test "after any history, each dump is listed and downloads as the model says" (steps: [Step; 40]) {
  set_time_limit(3m)
  with_server(() => {
    (admin, rig) = set_up()
    expect admin.put("/apps/viewer", `{"rules":[{"owner":"ENV"}]}`).status() == 200
    var model = Model { admin, rig }, tags = Map<Text, Text>()
    for step in steps {
      model.take_step(step)
      for app, name in app_names {
        listed = admin.get("/apps/{name}/dumps")
        expected = model.dumps.filter(stored => stored.app == app).reversed()
        expect listed.int_at("dumps.size") == expected.size
        for place, stored in expected {
          stored.check_record(listed, "dumps.{place}.")
          model.check_download(stored, edit tags)
        }
      }
    }
  })
}
