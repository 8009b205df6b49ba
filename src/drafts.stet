// Deletes the files that uploads, strips and moves leave behind.
//
// The store deletes the file of a request that fails. But if the request is stopped, as for want of
// memory, or the disk fails, the file stays until the next start. So each file is written as a
// numbered draft, and one that outlasts its draft is deleted unless a record has that number.
import error
import io
import system { At, FileAccess, OpenMode }
import tasks
import server/attachments { File }
import server/http { SignedIn }
import server/rules
import server/saved_state
import ./incoming { Source }
import ./state { database, DraftId, State }
import ./store_layout

const sweep_interval = 10s

// The names that each draft has created, until a sweep has dealt with them.
pub type KnownDrafts { running: Set<DraftId> = Set(), names: Map<Text, DraftId> = Map() }

pub fn KnownDrafts.new() -> KnownDrafts { KnownDrafts {} }

fn KnownDrafts.add(edit self, id: DraftId, name: Str) {
  @running.add(id)
  @names[name] = id
}

fn KnownDrafts.end(edit self, id: DraftId) { _ = @running.swap_remove(id) }

fn KnownDrafts.ended(self) -> List<(Text, DraftId)> {
  @names.filter_map((name, id) => if @running.has(id) { none } else { (copy name, id) })
}

fn KnownDrafts.forget(edit self, name: Str) { _ = @names.swap_remove(name) }

pub locked port Drafts = KnownDrafts { add, end, ended, forget }

unique type Draft { id: DraftId } cleanup Drafts.end(id)

// Stores a file for an application, as `attachments.create` does. `save` has to put the draft's
// number in the record that gets the file.
pub fn create<T: Copy + Owned>(
  caller: SignedIn<Text>,
  app: Str,
  max_size: Size,
  source: Source,
  save: saved_state.EditWith<State, (File, DraftId), T>,
) -> T {
  id = Random.bytes(8).load_le64(0)
  _draft = Draft { id }

  // allow(bypassed-provider): It only has to see which files are created.
  with Disk = DraftDisk { id } {
    attachments.create(
      rules.caller(caller),
      app,
      database.upload_folder(),
      max_size,
      source,
      database,
      (state, tx, file) => save(edit state, edit tx, (file, id)),
    )
  }
}

// Tells `Drafts` the name of each file that the store creates.
type DraftDisk { id: DraftId }

DraftDisk is Disk {
  fn open(self, at: At, mode: OpenMode, access: FileAccess) -> Disk.open {
    if store_layout.name_created_by(at, mode) is some(name) { Drafts.add(@id, name) }
    Disk.open(at, mode, access)
  }

  forward open_like,
    open_to_change,
    open_above,
    save_target,
    draft,
    draft_in_turn,
    draft_like,
    create_to_replace,
    publish,
    copy_range,
    read_at,
    read_at_yielding,
    write_at,
    sync,
    sync_yielding,
    resize,
    reserve,
    truncate_and_reopen,
    size,
    stat_file,
    lock,
    is_locked,
    sync_parent,
    unlink,
    keep_open,
    free_space,
    close,
    real_path
}

pub fn add_sweeper(edit router: http.Router<Text>) {
  router.background(
    () => while tasks.sleep(sweep_interval) is :woke {
      sweep() catch e { Log.line("couldn't delete unfinished files yet: {e}") }
    }
  )
}

fn sweep() {
  claim never uses files except [io.list_names, io.remove, saved_state.Store]  // It reads no dump.

  ended = Drafts.ended()
  if ended.is_empty() { return }

  marks = store_layout.marked_names()
  for (name, _) in ended {
    if not marks.has(name) { Drafts.forget(name) }
  }

  left = ended.filter(((name, _)) => marks.has(name))
  if left.is_empty() { return }

  saved = saved_among(Set.of(left.map(((_, id)) => id)))
  for (name, id) in left {
    if not saved.has(id) { store_layout.remove_file(name) }
    store_layout.remove_mark(name)
    Drafts.forget(name)
  }
}

fn saved_among(ids: Set<DraftId>) -> Set<DraftId> {
  // A draft's change may be under way still, or have an unknown outcome. Once a later change has
  // been written, it's settled.
  database.change(rules.no_caller(), (state, tx) => {
    tx.allow_when_full()
    state.sweep_count += 1
  })

  var saved = Set<DraftId>()
  for row in database.state().dumps.all() {
    if row.value().draft is some(id) and ids.has(id) { saved.add(id) }
    if not tasks.yield_now() { fail error.unavailable("the sweep was canceled") }
  }

  saved
}
