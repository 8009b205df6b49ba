// The routes for applications and their rules.
import error
import json { Json }
import server/http { Request, Response, SignedIn }
import server/verbs { Verbs }
import ./note_rules { Rule, Rules }
import ./paging { Paging }
import ./state { database, App, Name }

pub fn add_routes(edit router: http.Router<Text>) {
  router.read("GET /apps", list)
  router.read("GET /apps/:app", show)

  // There's room for 200 of the longest masks, even if JSON escapes every byte of them.
  router.with(
    http.Options { max_body: 256 << 10 },
    group => group.write("PUT /apps/:app", set_rules),
  )
}

data AppView is Json { name: Text, rules: List<Rule>, rules_version: Int }

fn view(name: Str, rule_set: App) -> AppView {
  AppView { name, rules: rule_set.rules, rules_version: rule_set.rules_version }
}

data AppPage is Json { apps: List<AppView>, next: Text? }

fn list(_: SignedIn<Text>, request: Request, paging: Paging) -> AppPage {
  database.read(request, state => {
    page = state.apps.all().page(paging.from, paging.limit, (name, it) => some(view(name, it)))
    AppPage { apps: page.items, next: page.next }
  })
}

fn show(_: SignedIn<Text>, request: Request, app: Name) -> AppView {
  view(app, error.found(database.read(request, state => state.apps.get(app))))
}

data NewRules is Json { rules: Rules }

// This also adds the application, if it's new.
fn set_rules(caller: SignedIn<Text>, request: Request, app: Name, new: NewRules) -> Response {
  database.write(request, caller, (state, _) => {
    saved = with_rules(state.apps.get(app), new.rules)
    state.apps.put(app, saved)
    http.json_of(200, view(app, saved))
  })
}

// The same rules keep their version, so that sending them again doesn't turn away an upload.
fn with_rules(current: App?, rules: Rules) -> App {
  was = current else return App { rules, rules_version: 1 }
  if was.rules == rules { was } else { App { rules, rules_version: was.rules_version + 1 } }
}
