// The routes for test machines' keys. Each machine is a team to server/api_keys, so its keys don't
// depend on the engineer who made them.
import json { Json }
import server/account
import server/api_keys { Key }
import server/http { Request, Response, SignedIn }
import server/members
import server/verbs { Verbs }
import ./paging { Paging }
import ./state { database, Machine, Name }

pub fn add_routes(edit router: http.Router<Text>) {
  router.read("GET /machines", list)
  router.with(members.slow, group => group.write("POST /machines/:machine/keys", add_key))
  router.write("DELETE /machines/:machine/keys/:id", revoke_key)
}

data MachineView is Json { name: Text, keys: List<Key> }
data MachinePage is Json { machines: List<MachineView>, next: Text? }

fn list(_: SignedIn<Text>, request: Request, paging: Paging) -> MachinePage {
  page = database.read(request, state => {
    state.machines.all().page(paging.from, paging.limit, (name, _) => some(copy name))
  })

  all = database.members()
  machines = page.items.map(name => MachineView { name, keys: api_keys.list(all, :team(name)) })
  MachinePage { machines, next: page.next }
}

data NewKey is Json { password: account.Password }

// A key outlasts the session that makes it, so this asks for the engineer's password.
fn add_key(caller: SignedIn<Text>, request: Request, machine: Name, new: NewKey) -> Response {
  api_keys.create(
    request,
    caller,
    new.password,
    machine,
    database,
    password_grace: 0s,
    (state, _, key) => {
      state.machines.put(machine, Machine {})
      http.json_of(201, key)
    },
    rights: :team(machine),
  )
}

fn revoke_key(caller: SignedIn<Text>, request: Request, machine: Name, id: Str) -> Response {
  database.write(request, caller, (state, tx) => {
    api_keys.revoke(edit tx, :team(machine), id)
    if api_keys.list(tx.members, :team(machine)).is_empty() { state.machines.remove(machine) }
    http.empty(204)
  })
}
