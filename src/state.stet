// The stored data, and the rules that every change to it has to follow.
import server/attachments
import server/saved_state { Tx }
import server/store
import ./memory
import ./note_rules { Rules }

// The name of an application or a machine, which has to be easy to put in a path.
pub type Name = Text where 1 <= it.size <= 100 and it.bytes.all(is_name_byte)

fn is_name_byte(byte: u8) -> Bool { byte is 'a'..='z' | 'A'..='Z' | '0'..='9' | '-' | '_' | '.' }

// `rules_version` lets an upload tell whether the rules changed while it was being stripped.
pub data App { rules: Rules, rules_version: Int }

// Two uploads that agree on all of these are one report that was sent twice.
pub type ReportKey = (Text, Text, Text, Text, Text)

pub fn Dump.report_key(self, app: Str) -> ReportKey {
  (app, @machine, @build, @signature, @file.sha256)
}

// Each key but `id` begins with the application.
pub data DumpIndexes {
  id: store.Index<Text>,
  app: store.Index<Text>,
  build: store.Index<(Text, Text)>,
  signature: store.Index<(Text, Text)>,
  build_and_signature: store.Index<(Text, Text, Text)>,
  report: store.Index<ReportKey>,
}

pub DumpIndexes is store.Indexes<(Text, Text), Dump> {
  fn add_keys(edit self, key: (Text, Text), dump: Dump) {
    (app, id) = key
    @id.add_unique(id)  // So the store refuses to have a dump under two applications.
    @app.add_amount(app, memory.record_bytes(app, dump))
    @build.add((app, dump.build))
    @signature.add((app, dump.signature))
    @build_and_signature.add((app, dump.build, dump.signature))
    @report.add(dump.report_key(app))  // Two dumps may become alike when they're stripped again.
  }
}

// A machine has a row while it has a key, because server/api_keys can't list the teams.
pub data Machine {}

// A build or a crash signature, in the reporter's own words.
pub type Label = Text where 1 <= it.size <= 1_000

pub type DraftId = u64

// `file` is the stripped dump, which is deleted along with this row. `draft` is the one that wrote
// it, as drafts.stet explains, unless that was before there were drafts.
pub data Dump {
  build: Label,
  signature: Label,
  machine: Text,
  received_at: Moment,
  rules_version: Int,
  notes_kept: Int,
  notes_stripped: Int,
  bytes_masked: Int = 0,
  file: attachments.File,
  draft: DraftId? = none,
}

pub data Placeholder { file: attachments.File }

pub type State {
  pub apps: store.Table<Text, App> = store.Table(),
  pub machines: store.Table<Text, Machine> = store.Table(),

  // The key is the application and an id. Ids rise with time.
  pub readonly dumps: store.Table<(Text, Text), Dump, store.InMemory, DumpIndexes> = store.Table(),

  // Counts on their way to a record, which tally.stet explains.
  pub tallies: store.Table<Text, Size, store.Unsaved> = store.Table(),

  // It's here so that a sweep has something to write, as drafts.stet explains.
  pub sweep_count: Int = 0,

  // One empty file, which store_layout.stet explains.
  pub placeholder: store.Table<Text, Placeholder> = store.Table(),
}

pub State is store.Tables

// Other modules have no other way to add a dump, and main.stet lets only the upload route use it.
pub fn State.insert_dump(edit self, app: Str, id: Str, dump: Dump) {
  @dumps.insert((app, id), dump)
}

// The store deletes the old file once the change is saved. main.stet says who may use this.
pub fn State.replace_dump(edit self, app: Str, id: Str, dump: Dump) { @dumps.put((app, id), dump) }

// The same, for a dump that goes to another application.
pub fn State.move_dump(edit self, from: Str, to: Str, id: Str, dump: Dump) {
  claim @dumps.row((to, id)) == dump and (from == to or @dumps.row((from, id)) is none)

  @dumps.remove((from, id))
  @dumps.insert((to, id), dump)
}

pub fn State.remove_dump(edit self, app: Str, id: Str) { @dumps.remove((app, id)) }

pub const database = saved_state.Database<State>.new()

pub State is saved_state.Stored {
  keeps_members = true
  keeps_files = true

  fn rules(before: State, after: State, edit tx: Tx) {
    // A new table won't compile until it's listed here.
    State { apps, machines: _, dumps, tallies: _, sweep_count: _, placeholder: _ } = after

    versions_rise = apps.all_changes(before.apps, (_, was, now) => is_valid_edit(was, now))
    kept_versions_rise = tx.keeps_rule("new rules get a new version", versions_rise)
    proved require kept_versions_rise

    is_current = dumps.all_changes(before.dumps, ((app, _), _, now) => {
      dump = now else return true
      apps.get(app)?.rules_version == dump.rules_version
    })

    kept_is_current =
      tx.keeps_rule("a dump is saved only under the rules that stripped it", is_current)
    proved require kept_is_current

    // This can't see into a file. The claims of the code that saves one say what goes. Rows are
    // paired by their ids, since a move removes one and adds another.
    only_loses = dumps.all_changes(before.dumps, ((_, id), was, _) => {
      dumps.all_changes(
        before.dumps,
        ((_, other), _, now) => other != id or is_valid_dump_edit(was, now),
      )
    })

    kept_only_loses =
      tx.keeps_rule("a stored dump changes only by losing notes or being masked", only_loses)
    proved require kept_only_loses
  }
}

// An application is never removed, or its versions could start again.
fn is_valid_edit(was: App?, now: App?) -> Bool {
  earlier = was else return true
  now is some(later) and (later == earlier or later.rules_version > earlier.rules_version)
}

fn is_valid_dump_edit(was: Dump?, now: Dump?) -> Bool {
  earlier = was else return true
  later = now else return true
  notes_lost = i128(earlier.notes_kept) - i128(later.notes_kept)
  later.build == earlier.build
    and later.signature == earlier.signature
    and later.machine == earlier.machine
    and later.received_at == earlier.received_at
    and i128(later.notes_stripped) - i128(earlier.notes_stripped) == notes_lost
    and notes_lost >= 0
    and later.bytes_masked >= earlier.bytes_masked
    and (notes_lost > 0
      or later.bytes_masked > earlier.bytes_masked
      or later.file.sha256 == earlier.file.sha256)
}
