// The stored data, and the rules that every change to it has to follow.
import server/saved_state { Tx }
import server/store
import ./note_rules { Rules }

// The name of an application or a machine, which has to be easy to put in a path.
pub type Name = Text where 1 <= it.size <= 100 and it.bytes.all(is_name_byte)

fn is_name_byte(byte: u8) -> Bool { byte is 'a'..='z' | 'A'..='Z' | '0'..='9' | '-' | '_' | '.' }

// `rules_version` lets an upload tell whether the rules changed while it was being stripped.
pub data App { rules: Rules, rules_version: Int }

// A machine has a row while it has a key, because server/api_keys can't list the teams.
pub data Machine {}

pub type State {
  pub apps: store.Table<Text, App> = store.Table(),
  pub machines: store.Table<Text, Machine> = store.Table(),
}

pub State is store.Tables

pub const database = saved_state.Database<State>.new()

pub State is saved_state.Stored {
  keeps_members = true

  fn rules(before: State, after: State, edit tx: Tx) {
    State { apps, machines: _ } = after  // A new table won't compile until it's listed here.

    versions_rise = apps.all_changes(before.apps, (_, was, now) => is_valid_edit(was, now))
    tx.guard_rule("new rules get a new version", versions_rise)
  }
}

// An application is never removed, or its versions could start again.
fn is_valid_edit(was: App?, now: App?) -> Bool {
  earlier = was else return true
  now is some(later) and (later == earlier or later.rules_version > earlier.rules_version)
}
