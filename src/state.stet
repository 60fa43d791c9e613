// What the server saves, and the rules that every change has to follow. Rows are held in memory,
// and each change is synced to a log on disk before the reply is sent.
import server/members
import server/saved_state
import server/store
import ./roles { Role }
import ./rows { Crew, UserName }

// access.stet says who may see these rows.
pub type State {
  // By user id. Show these to others, and not email addresses.
  pub names: store.Table<Text, UserName> = store.Table(),
  pub crews: store.Table<Text, Crew> = store.Table(),  // by id
  // The id of each person's crew, by user id.
  pub memberships: store.Table<Text, Text, store.InMemory, MembershipIndexes> = store.Table(),
}

pub State is store.Tables

pub data MembershipIndexes { crew: store.Index<Text> }

pub MembershipIndexes is store.Indexes<Text, Text> {
  fn add_keys(edit self, _user_id: Text, crew_id: Text) { @crew.add(crew_id) }
}

pub const database = saved_state.Database<State>.new()

// Users sign in with an email address that they've shown is theirs. Their session is in a cookie.
pub const store_options: saved_state.Options = saved_state.Options {
  members: members.Options {
    token_transport: :cookie,
    names: :confirmed_emails,
    top_role: Role.chief.rank(),  // so that a chief who leaves can be removed by another
  },
}

pub State is saved_state.Stored {
  keeps_members = true
  keeps_jobs = true
  staff_role = Role.chief.rank()

  // This runs after every change, and nothing is saved if a rule is broken. `stet prove` shows that
  // no mutation breaks one that has a `proved require`.
  fn rules(before: State, after: State, edit tx: saved_state.Tx) {
    State { names, crews, memberships } = after
    is_chief = roles.is_chief(tx.role)

    only_own_name = names.all_changes(before.names, (user_id, _, _) => user_id == tx.user_id)
    tx.guard_rule("only a chief can set someone else's name", is_chief or only_own_name)

    same_crews = crews.all_changes(before.crews, (_, _, _) => false)
      and memberships.all_changes(before.memberships, (_, _, _) => false)
    kept_crews =
      tx.keeps_rule("only a chief can form a crew, or say who is in it", is_chief or same_crews)
    proved require kept_crews
  }
}
