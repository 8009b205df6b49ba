// Takes core dumps from test machines, strips notes and masks secrets by each application's rules,
// and stores the rest for engineers. NOTES.md lists the rules that must always hold.

import cores
import io
import net
import runtime
import settings
import system
import server/attachments
import server/auth
import server/config
import server/http
import server/members
import server/saved_state
import ./apps
import ./drafts { Drafts, KnownDrafts }
import ./dumps
import ./engineers
import ./machines
import ./memory { MemoryLimit }
import ./moves
import ./restripping
import ./rooms { Ledger, Rooms }
import ./state { database, State }
import ./store_layout { DataFolder }
import ./stored_file { OpenTickets, ReadingPort, Tickets }
import ./stripped_file
import ./uploads

// So the claims of these functions cover every dump that's added or changed.
claim never uses State.insert_dump except [uploads.add_dump]
claim never uses State.replace_dump except [uploads.add_dump, restripping.Strip.save]
claim never uses State.move_dump except [moves.Move.save]
claim never uses uploads.add_dump except [uploads.store_dump]
claim never uses uploads.store_dump except [uploads.upload]
claim never uses restripping.Strip.save except [restripping.Strip.run]
claim never uses moves.Move.save except [moves.Move.run]

// And these cover every dump that's sent, to an engineer or through the second port.
claim never uses attachments.send except [dumps.send_file, stored_file.send_to_reader]
claim never uses stored_file.send_to_reader except [stored_file.add_routes]
claim never uses http.Router.on_port except [stored_file.add_routes]

// No route can get at a stored file's bytes in another way.
claim never uses files except [
  attachments.send,
  attachments.create,
  saved_state.Store,
  saved_state.Database.open,
  saved_state.Database.attend,
  http.serve,
  io.sync,
  store_layout.remove_empty_files,
  drafts.sweep,
]

// Every dump's file is written in one way, and as a draft, so it's swept up if it's left behind.
claim never uses attachments.create except [drafts.create, store_layout.keep_placeholder_file]
claim never uses drafts.create except [stripped_file.write]

// Only the server's own reading issues tickets or calls that port. It reads just to check a dump,
// search it or rewrite it, and none of those can send what it reads.
claim never uses Tickets except [stored_file.Reader.new, Tickets.file_for, Tickets.remove]
claim never uses net.Net.connect except [stored_file.Reader.new]

claim never uses stored_file.Reader.new except [
  stored_file.check_whole,
  dumps.needs_stripping,
  restripping.Strip.run,
  moves.Move.run,
]

// Each application's quota. The library's default would be less than one large dump.
pub const quota = attachments.Options {
  max_bytes_per_owner: 1 << 40,
  max_files_per_owner: 1_000_000,
}

fn add_routes(edit router: http.Router<Text>) {
  claim before http.Router.adds(_, route, _) {
    route.entry is :credential | :staff
      or route.text == "POST /login"
      or route.text == "GET /healthz"
  }

  engineers.add_routes(edit router)
  machines.add_routes(edit router)
  apps.add_routes(edit router)
  uploads.add_routes(edit router)
  dumps.add_routes(edit router)
  restripping.add_routes(edit router)
  moves.add_routes(edit router)
  stored_file.add_routes(edit router)
  drafts.add_sweeper(edit router)
  router.health("/healthz", () => true)
}

fn sign_in(request: http.SignInRequest) -> auth.SignIn<Text> {
  members.identify_caller(request, database.members())
}

fn main() {
  serve(quota, runtime.read(:memory_limit) else system.no_limit)
}

// Tests pass a quota or a memory limit that they can fill.
pub fn serve(files: attachments.Options, memory_limit: Size) {
  system.private_file_modes()  // Dumps hold programs' memory, which other users mustn't read.
  host = settings.host("HOST") else "127.0.0.1"
  port = settings.port("PORT") else 8080
  http_config = http.Config {
    max_body: 65_536,
    staff_role: engineers.admin_role,
    logged_params: ["app", "machine", "id"],
  }

  // Check the settings first, since opening the data may upgrade it, and that can't be undone.
  http_config.validate(host)
  folder = settings.path("DATA") else "data"
  with saved_state.Store = database.open(saved_state.Options { files }),
      settings.Given = settings.give(DataFolder { path: folder }),
      settings.Given = settings.give(ReadingPort.choose(port)),
      settings.Given = settings.give(MemoryLimit { bytes: memory_limit }),
      Rooms = Ledger(),
      Drafts = KnownDrafts(),
      Tickets = OpenTickets() {
    members.add_admin_from_env("ADMIN_NAME", "ADMIN_PASSWORD", database)
    store_layout.keep_placeholder_file()
    store_layout.remove_empty_files() catch e { Log.line("couldn't look for empty files: {e}") }
    cores.each(config.core_count(port), _ => {
      http.serve(
        host,
        port,
        http_config,
        sign_in,
        http.coded_errors,
        add_routes,
        store: database.upkeep(),
      )
    })
  }
}
