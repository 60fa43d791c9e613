// What the server saves, and the rules that every change has to follow. Rows are held in memory,
// and each change is synced to a log on disk before the reply is sent.
import unicode
import server/members
import server/private_rows { Private }
import server/saved_state
import server/store
import ./roles { Role }
import ./rows { Crew, Decision, Marker, Reading, Survey, UserName }

// access.stet says who may see these rows.
pub type State {
  // By user id. Show these to others, and not email addresses.
  pub names: store.Table<Text, UserName> = store.Table(),
  pub crews: store.Table<Text, Crew> = store.Table(),  // by id
  // The id of each person's crew, by user id.
  pub memberships: store.Table<Text, Text, store.InMemory, MembershipIndexes> = store.Table(),
  pub surveys: store.Table<Text, Survey> = store.Table(),  // by id
  // By the survey's id and the marker's.
  pub markers: store.Table<(Text, Text), Marker, store.InMemory, MarkerIndexes> = store.Table(),
  // By the survey's id and the reading's number, which counts from 1. Its owner is its crew.
  pub readings: store.Table<(Text, Int), Private<Reading>, store.InMemory, ReadingIndexes> =
    store.Table(),
  // Each time that a reading was set aside or put back, oldest first, by the reading's key.
  pub decisions: store.Table<(Text, Int), List<Decision>> = store.Table(),
}

pub State is store.Tables

pub data MembershipIndexes { crew: store.Index<Text> }

pub MembershipIndexes is store.Indexes<Text, Text> {
  fn add_keys(edit self, _user_id: Text, crew_id: Text) { @crew.add(crew_id) }
}

pub data MarkerIndexes { name: store.Index<(Text, Text)> }

pub MarkerIndexes is store.Indexes<(Text, Text), Marker> {
  fn add_keys(edit self, key: (Text, Text), marker: Marker) {
    @name.add_unique((key.0, unicode.name_key(marker.name)))
  }
}

pub data ReadingIndexes { marker: store.Index<Text> }

pub ReadingIndexes is store.Indexes<(Text, Int), Private<Reading>> {
  fn add_keys(edit self, _key: (Text, Int), stored: Private<Reading>) {
    reading = stored.read_for_index(@marker)
    @marker.add(reading.from_id)
    @marker.add(reading.to_id)
  }
}

pub const database = saved_state.Database<State>.new()

// Users sign in with an email address that they've shown is theirs. Their session is in a cookie.
pub const store_options: saved_state.Options = saved_state.Options {
  members: members.Options {
    token_transport: :cookie,
    names: :confirmed_emails,
    top_role: Role.chief.rank(),  // so that a chief who leaves can be removed by another
  },
}

pub State is saved_state.Stored {
  keeps_members = true
  keeps_jobs = true
  staff_role = Role.chief.rank()

  // This runs after every change, and nothing is saved if a rule is broken. `stet prove` shows that
  // no mutation breaks one that has a `proved require`.
  fn rules(before: State, after: State, edit tx: saved_state.Tx) {
    State { names, crews, memberships, surveys, markers, readings, decisions } = after
    is_chief = roles.is_chief(tx.role)

    only_own_name = names.all_changes(before.names, (user_id, _, _) => user_id == tx.user_id)
    tx.guard_rule("only a chief can set someone else's name", is_chief or only_own_name)

    same_crews = crews.all_changes(before.crews, (_, _, _) => false)
      and memberships.all_changes(before.memberships, (_, _, _) => false)
    kept_crews =
      tx.keeps_rule("only a chief can form a crew, or say who is in it", is_chief or same_crews)
    proved require kept_crews

    same_setup = surveys.all_changes(before.surveys, (_, _, _) => false)
      and markers.all_changes(before.markers, (_, _, _) => false)
    kept_setup = tx.keeps_rule("only a chief can set up a survey", is_chief or same_setup)
    proved require kept_setup

    leaves_locked_alone = surveys.all_changes(before.surveys, (_, old_survey, new_survey) => {
      previous = old_survey else return true
      not previous.is_locked or new_survey == Survey { ..previous, is_locked: false }
    })
      and markers.all_changes(before.markers, (key, _, _) => not before.is_locked(key.0))
      and readings.all_changes(before.readings, (key, _, _) => not before.is_locked(key.0))
      and decisions.all_changes(before.decisions, (key, _, _) => not before.is_locked(key.0))
    kept_locked = tx.keeps_rule("nothing in a locked survey changes", leaves_locked_alone)
    proved require kept_locked

    only_adds = readings.all_changes(before.readings, (key, old_reading, _) => {
      old_reading is none and key.1 > before.readings.count_under(key.0)
    })

    kept_record = tx.keeps_rule("a reading is only ever added, after the others", only_adds)
    proved require kept_record

    is_honest = readings.all_changes(before.readings, (_, _, new_reading) => {
      stored = new_reading else return true
      reading = stored.read(private_rows.read_as(stored.owner)) else return false
      reading.reporter_id == tx.user_id
        and (is_chief or before.memberships.get(tx.user_id) == stored.owner)
    })

    kept_names = tx.keeps_rule("only a chief can enter a reading for another crew", is_honest)
    proved require kept_names

    is_own_crew = decisions.all_changes(before.decisions, (key, _, _) => {
      readings.get(key) is some(stored) and before.memberships.get(tx.user_id) == stored.owner
    })

    kept_own_crew =
      tx.keeps_rule("only a chief can set aside another crew's reading", is_chief or is_own_crew)
    proved require kept_own_crew

    leaves_chiefs_alone =
      decisions.all_old_rows(before.decisions, history => { history.last()?.is_by_chief != true })
    kept_last_word =
      tx.keeps_rule("only a chief can overrule a chief", is_chief or leaves_chiefs_alone)
    proved require kept_last_word

    adds_own_decision = decisions.all_changes(before.decisions, (_, old_history, new_history) => {
      history = new_history else return false
      latest = history.last() else return false
      history[..history.size - 1] == (old_history else [])
        and latest.by_id == tx.user_id
        and latest.is_by_chief == is_chief
    })

    kept_decisions =
      tx.keeps_rule("a decision stays on record, in its maker's name", adds_own_decision)
    proved require kept_decisions
  }

  // These run after every change too, and a new release tests them on the rows that it starts with.
  fn invariants(before: State, after: State, edit checks: saved_state.Checks) {
    State { crews, surveys, markers, readings, .. } = after

    is_known_marker_listed = surveys.all_changes(before.surveys, (id, _, survey) => {
      survey is some(kept) and markers.has((id, kept.known_marker_id))
    })
      and markers.all_changes(before.markers, (key, _, marker) => {
        marker is not none or surveys.get(key.0)?.known_marker_id != key.1
      })

    checks.guard_rule("a survey's known height is at one of its markers", is_known_marker_listed)

    are_ends_listed = readings.all_changes(before.readings, (key, _, new_reading) => {
      stored = new_reading else return true
      reading = stored.read(private_rows.read_as(stored.owner)) else return false
      markers.has((key.0, reading.from_id)) and markers.has((key.0, reading.to_id))
    })
      and markers.all_changes(before.markers, (key, _, marker) => {
        marker is not none or not after.is_measured(key.1)
      })

    checks.guard_rule("a reading is between two of its survey's markers", are_ends_listed)

    is_crew_kept = crews.all_changes(before.crews, (_, _, crew) => crew is not none)
      and readings.all_new_values(before.readings, stored => stored.owner, id => crews.has(id))
    checks.guard_rule("a reading's crew stays on record", is_crew_kept)
  }
}

fn State.is_locked(self, survey_id: Str) -> Bool { @surveys.get(survey_id)?.is_locked else false }

pub fn State.is_measured(self, marker_id: Str) -> Bool {
  @readings.count_by(it => it.marker, marker_id) > 0
}
