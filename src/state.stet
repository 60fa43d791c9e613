// What the server saves, and the rules that every change has to follow. Rows are held in memory,
// and each change is synced to a log on disk before the reply is sent.
import unicode
import server/members
import server/saved_state
import server/store
import ./roles { Role }
import ./rows { Crew, Marker, Survey, UserName }

// access.stet says who may see these rows.
pub type State {
  // By user id. Show these to others, and not email addresses.
  pub names: store.Table<Text, UserName> = store.Table(),
  pub crews: store.Table<Text, Crew> = store.Table(),  // by id
  // The id of each person's crew, by user id.
  pub memberships: store.Table<Text, Text, store.InMemory, MembershipIndexes> = store.Table(),
  pub surveys: store.Table<Text, Survey> = store.Table(),  // by id
  // By the survey's id and the marker's.
  pub markers: store.Table<(Text, Text), Marker, store.InMemory, MarkerIndexes> = store.Table(),
}

pub State is store.Tables

pub data MembershipIndexes { crew: store.Index<Text> }

pub MembershipIndexes is store.Indexes<Text, Text> {
  fn add_keys(edit self, _user_id: Text, crew_id: Text) { @crew.add(crew_id) }
}

pub data MarkerIndexes { name: store.Index<(Text, Text)> }

pub MarkerIndexes is store.Indexes<(Text, Text), Marker> {
  fn add_keys(edit self, key: (Text, Text), marker: Marker) {
    @name.add_unique((key.0, unicode.name_key(marker.name)))
  }
}

pub const database = saved_state.Database<State>.new()

// Users sign in with an email address that they've shown is theirs. Their session is in a cookie.
pub const store_options: saved_state.Options = saved_state.Options {
  members: members.Options {
    token_transport: :cookie,
    names: :confirmed_emails,
    top_role: Role.chief.rank(),  // so that a chief who leaves can be removed by another
  },
}

pub State is saved_state.Stored {
  keeps_members = true
  keeps_jobs = true
  staff_role = Role.chief.rank()

  // This runs after every change, and nothing is saved if a rule is broken. `stet prove` shows that
  // no mutation breaks one that has a `proved require`.
  fn rules(before: State, after: State, edit tx: saved_state.Tx) {
    State { names, crews, memberships, surveys, markers } = after
    is_chief = roles.is_chief(tx.role)

    only_own_name = names.all_changes(before.names, (user_id, _, _) => user_id == tx.user_id)
    tx.guard_rule("only a chief can set someone else's name", is_chief or only_own_name)

    same_crews = crews.all_changes(before.crews, (_, _, _) => false)
      and memberships.all_changes(before.memberships, (_, _, _) => false)
    kept_crews =
      tx.keeps_rule("only a chief can form a crew, or say who is in it", is_chief or same_crews)
    proved require kept_crews

    same_setup = surveys.all_changes(before.surveys, (_, _, _) => false)
      and markers.all_changes(before.markers, (_, _, _) => false)
    kept_setup = tx.keeps_rule("only a chief can set up a survey", is_chief or same_setup)
    proved require kept_setup

    leaves_closed_alone = surveys.all_changes(before.surveys, (_, old_survey, new_survey) => {
      previous = old_survey else return true
      not previous.is_closed or new_survey == Survey { ..previous, is_closed: false }
    }) and markers.all_changes(before.markers, (key, _, _) => not before.is_closed(key.0))

    kept_closed = tx.keeps_rule("nothing in a closed survey changes", leaves_closed_alone)
    proved require kept_closed
  }

  // These run after every change too, and a new release tests them on the rows that it starts with.
  fn invariants(before: State, after: State, edit checks: saved_state.Checks) {
    State { surveys, markers, .. } = after

    is_known_marker_listed = surveys.all_changes(before.surveys, (id, _, survey) => {
      survey is some(kept) and markers.has((id, kept.known_marker_id))
    })
      and markers.all_changes(before.markers, (key, _, marker) => {
        marker is not none or surveys.get(key.0)?.known_marker_id != key.1
      })

    checks.guard_rule("a survey's known height is at one of its markers", is_known_marker_listed)
  }
}

fn State.is_closed(self, survey_id: Str) -> Bool { @surveys.get(survey_id)?.is_closed else false }
