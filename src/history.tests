// Runs drawn histories of one application beside a plain model of NOTES.md's rules. After each
// step, every stored dump has to download just as the model says.
import server/scenarios { TestClient, start }
import ./samples { SampleNote, dump, note }
import ./scenes { Damage, damage_dump, send_dump, set_up, with_server }

with scenarios

// Which of four notes a dump has, or which of four rules an application has.
type Choice = [Bool; 4]

// A u8 picks one of the stored dumps.
type Step = set_rules(Choice) | upload(Choice) | resend(u8) | damage(u8, Damage) | restart

fn chosen<T: Copy>(choice: Choice, from: [T]) -> List<T> {
  [0, 1, 2, 3].filter(i => choice[i]).map(i => from[i])
}

fn all_notes() -> List<SampleNote> {
  [note("CORE", 1, "regs"), note("CORE", 6, "auxv"), note("ENV", 1, "A=b"), note("LINUX", 6, "")]
}

const all_rules: List<Text> = [
  `{"owner":"ENV"}`,
  `{"type":6}`,
  `{"owner":"CORE","type":1}`,
  `{"owner":"CORE","type":6}`,
]

fn is_named_by(rules: Choice, it: SampleNote) -> Bool {
  (rules[0] and it.owner == "ENV")
    or (rules[1] and it.note_type == 6)
    or (rules[2] and it.owner == "CORE" and it.note_type == 1)
    or (rules[3] and it.owner == "CORE" and it.note_type == 6)
}

fn file_with(notes: [SampleNote], gap: Str = "") -> List<u8> {
  dump(notes, [copy "the stack".bytes], gap, is_reversed: true)
}

data Stored { id: Text, sent: List<SampleNote>, notes: List<SampleNote>, is_damaged: Bool = false }

fn Stored.path(self) -> Text { "/apps/editor/dumps/{@id}" }

// The oldest dump comes first.
data Model {
  admin: TestClient,
  rig: TestClient,
  rules: Choice = [true, false, false, false],
  dumps: List<Stored> = [],
}

fn Model.kept(self, notes: [SampleNote]) -> List<SampleNote> {
  notes.filter(it => not is_named_by(@rules, it))
}

fn Model.pick(self, number: u8) -> Size? {
  if @dumps.is_empty() { none } else { Int(number) % @dumps.size }
}

fn Model.take_step(edit self, step: Step) {
  match step {
    :set_rules(choice) => {
      rules = chosen(choice, all_rules).join(",")
      expect @admin.put("/apps/editor", "\{\"rules\":[{rules}]\}").status() == 200
      @rules = choice
    }
    :upload(choice) => @upload(chosen(choice, all_notes()))
    :resend(number) => @upload(@dumps[@pick(number) else return].sent)
    :damage(number, how) => {
      edit stored = @dumps[@pick(number) else return]
      if not stored.is_damaged { damage_dump(stored.id, how) }
      stored.is_damaged = true
    }
    :restart => start([])
  }
}

fn Model.upload(edit self, sent: [SampleNote]) {
  reply = send_dump(@rig, file_with(sent, gap: "--"))
  notes = @kept(sent)
  if @dumps.find_where(stored => stored.notes == notes) is some(first) {
    expect reply.status() == 200 and reply.text_at("id") == @dumps[first].id
    @dumps[first].is_damaged = false
  } else {
    expect reply.status() == 201
    @dumps.push(Stored { id: reply.text_at("id"), sent, notes })
  }
}

fn Model.check(self, stored: Stored, edit tags: Map<Text, Text>) {
  whole = @admin.get("{stored.path()}/file")
  if whole.status() == 200 { tags[stored.id] = whole.header("etag") }
  resumed = @admin
    .with_header("range", "bytes=20-")
    .with_header("if-range", tags.get(stored.id) else panic("a new dump can be downloaded"))
    .get("{stored.path()}/file")

  if stored.is_damaged {
    expect whole.status() == 503 and resumed.status() == 503
  } else if @kept(stored.notes) != stored.notes {
    for reply in [whole, resumed] {
      expect reply.status() == 409 and reply.text_at("error") == "needs_stripping"
    }
  } else {
    expect whole.status() == 200 and whole.bytes() == file_with(stored.notes)
    expect resumed.status() == 206 and resumed.bytes() == file_with(stored.notes)[20..]
  }
}

test "after any history, each dump downloads as the model says" (steps: [Step; 24]) {
  set_time_limit(3m)
  with_server(() => {
    (admin, rig) = set_up()
    var model = Model { admin, rig }, tags = Map<Text, Text>()
    for step in steps {
      model.take_step(step)
      for stored in model.dumps { model.check(stored, edit tags) }
    }
  })
}
