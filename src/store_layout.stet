// All that this program assumes about how server/attachments keeps its files. The library promises
// none of it, so check each point when you upgrade Stet.
//
// 1. Each file lies directly in DATA/blobs, where the store's own names begin with "-".
// 2. For each new file, the store makes a mark of the same name in DATA/blobs/-unfinished. It
//    removes the mark once it has saved the file's row, or has deleted the file.
// 3. It creates the file by `Disk.open`, in the caller's task, before it first asks for any bytes.
// 4. It doesn't sync the mark until the file is whole.
// 5. When it opens, it deletes each marked file that has no row, but it may not if no row holds any
//    file.
// 6. A finished file is never empty, since a trailer follows its bytes.
//
// drafts.tests tries 1 to 3, recovery.tests 4 and 5, and restrip_faults.tests 6. The tests also
// look at these files directly, in the last helpers of scenes.tests and in the scripts that name
// data/blobs.
import io
import settings
import system { At, OpenMode }
import server/attachments
import server/rules
import ./state { database, Placeholder }

pub data DataFolder { path: Path }

fn blobs_folder() -> Path { "{settings.Given<DataFolder>.get().path}/blobs" }

fn marks_folder() -> Path { "{blobs_folder()}/-unfinished" }

// The store doesn't say what it calls a file, so the name is taken from the call that creates it.
pub fn name_created_by(at: At, mode: OpenMode) -> Text? {
  if mode is :create_new and at is :below(_, name) { name.utf8_lossy() } else { none }
}

// Returns the names of the files that the store has neither saved nor deleted.
pub fn marked_names() -> Set<Text> { Set.of(io.list_names(marks_folder())) }

pub fn remove_file(name: Str) { io.remove("{blobs_folder()}/{name}") }

// A mark that comes back after a power cut is dealt with at the next start.
pub fn remove_mark(name: Str) { io.remove("{marks_folder()}/{name}", durable: false) }

// By 4 and 5, a power cut could lose a file's mark, and so leave the dump on the disk for good.
// Call this once the file has been made, and before it gets any bytes.
pub fn sync_unfinished_marks() {
  io.sync(marks_folder()) catch e { fail e.no_effect_error() }
}

// A power cut that comes before that sync can still leave a file with no mark, but only an empty
// one, which by 6 is no dump's. Call this before serving.
pub fn remove_empty_files() {
  folder = blobs_folder()
  for name in io.list_names(folder) {
    if name.starts_with("-") { continue }

    path: Path = "{folder}/{name}"
    if io.stat_no_follow(path) is some(stat) and stat.kind is :file and stat.size == 0 {
      io.remove(path)
    }
  }
}

// By 5, a crash in the very first upload could leave its file for good. So one row always holds a
// file. Call this before serving.
pub fn keep_placeholder_file() {
  if database.state().placeholder.has("empty") { return }

  attachments.create(
    rules.no_caller(),
    "",
    database.upload_folder(),
    0,
    () => none,
    database,
    (state, _, file) => { state.placeholder.put("empty", Placeholder { file }) },
  )
}
