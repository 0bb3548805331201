// What the server saves, and the rules that every change has to follow. The lab's tables are
// private to this module, so other code can only reach them through access.stet.
part access

import calls
import server/backend { User }
import server/members
import server/saved_state
import server/store
import ../share/measures { Pressure }
import ./records { PressureLabel, Turbine, UserName }
import ./roles { Role }

pub type State {
  // By user id. Show these to others, and not email addresses.
  pub names: store.Table<Text, UserName> = store.Table(),

  // By id, which is also the order that they were listed in.
  turbines: store.Table<Text, Turbine, store.InMemory, TurbineIndexes> = store.Table(),

  // By kilopascals, so that a run's pressure can never be changed under it.
  pressures: store.Table<Pressure, PressureLabel> = store.Table(),
}

pub State is store.Tables

pub data TurbineIndexes { name: store.Index<Text> }

pub TurbineIndexes is store.Indexes<Text, Turbine> {
  fn add_keys(edit self, _id: Text, turbine: Turbine) { @name.add_unique(turbine.name_key()) }
}

pub const database = saved_state.Database<State>.new()

// Users sign in with an email address that they've shown is theirs. Their session is in a cookie.
pub const store_options: saved_state.Options = saved_state.Options {
  members: members.Options {
    token_transport: :cookie,
    names: :confirmed_emails,
    top_role: Role.leader.rank(),  // so that a leader who leaves can be removed by another
  },
}

pub State is saved_state.Stored {
  keeps_members = true
  keeps_jobs = true
  staff_role = Role.leader.rank()  // The lowest rank for an export that takes `Staff`.

  // This runs after every change, and nothing is saved if a rule is broken. A `proved require`
  // also has `stet prove` show that no mutation can break its rule.
  fn rules(before: State, after: State, edit tx: saved_state.Tx) {
    State { names, turbines, pressures } = after
    is_leader = tx.role >= Role.leader.rank()

    only_own_name = names.all_changes(before.names, (member_id, _, _) => member_id == tx.user_id)
    tx.guard_rule("only a leader can set someone else's name", only_own_name or is_leader)

    same_lists = turbines.all_changes(before.turbines, (_, _, _) => false)
      and pressures.all_changes(before.pressures, (_, _, _) => false)
    kept_lists =
      tx.keeps_rule("only a leader lists turbines and pressures", same_lists or is_leader)
    proved require kept_lists
  }
}
