// The route by which an engineer moves a dump to another application.
import error
import json { Json }
import server/http { SignedIn }
import server/verbs { Verbs }
import ./dumps { DumpView }
import ./restripping { Home, Job, job_limits }
import ./state { database, Name, State }

pub fn add_routes(edit router: http.Router<Text>) {
  router.with(job_limits, group => group.write("POST /apps/:app/dumps/:id/move", move))
}

data Destination is Json { to: Name, strip: Bool = false }

fn move(caller: SignedIn<Text>, app: Name, id: Str, destination: Destination) -> DumpView {
  claim before Job.run(job, _) {
    job.from.name == app
      and job.id == id
      and job.to.name == destination.to
      and job.may_strip == destination.strip
  }

  to = destination.to
  loop {
    job = plan(database.state(), app, id, to, destination.strip)
    if to == app { return dumps.view(app, id, job.dump) }

    moved = job.run(caller) catch e {
      // If the store can't tell whether it saved the move, 404 would be the wrong answer.
      if e.status != 503 or not e.had_no_effect() { fail e }

      // The file may be gone because its dump was deleted or moved, or was given another.
      if job.latest_record(database.state()).file == job.dump.file { fail e }
      continue
    }

    return dumps.view(to, id, moved)
  }
}

fn plan(state: State, app: Str, id: Str, to: Str, may_strip: Bool) -> Job {
  (dump, from_app) = dumps.find_with_rules(state, app, id)
  to_app =
    state.apps.get(to) else fail error.new(404, "`to` names no application", code: "unknown_app")
  Job {
    id,
    dump,
    from: Home { name: app, app: from_app },
    to: Home { name: to, app: to_app },
    may_strip,
  }
}
