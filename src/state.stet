// What the server saves. Rows are held in memory, and each change is synced to a log on disk before
// the reply is sent. It has to follow rules.stet.
import unicode
import server/members
import server/private_rows { Private }
import server/saved_state
import server/store
import ./names
import ./roles { Role }
import ./rows { Correction, Crew, Decision, Marker, Names, Reading, Survey, UserName }
import ./rules

// access.stet says who may see these rows.
pub type State {
  // By user id. Show these to others, and not email addresses.
  pub names: store.Table<Text, UserName> = store.Table(),
  // The id of whoever holds each name, by `names.person_key` it.
  pub name_holders: store.Table<Text, Text, store.InMemory, HolderIndexes> = store.Table(),
  // The first release's people who were let in under a name that went to another, by user id. They
  // may hold no name, so once they're shut out, nothing else would tell them from newcomers.
  pub name_sharers: store.Table<Text, ()> = store.Table(),
  // The id of the chief who last sent each open invitation, by the invitee's id. Earlier releases
  // didn't keep this, so their invitations have no row.
  pub senders: store.Table<Text, Text> = store.Table(),
  pub crews: store.Table<Text, Crew> = store.Table(),  // by id
  // The id of each person's crew, by user id.
  pub memberships: store.Table<Text, Text, store.InMemory, MembershipIndexes> = store.Table(),
  pub surveys: store.Table<Text, Survey> = store.Table(),  // by id
  // The names that each locked survey shows, by its id, so that no renaming changes it.
  pub locked_names: store.Table<Text, Names> = store.Table(),
  // By the survey's id and the marker's.
  pub markers: store.Table<(Text, Text), Marker, store.InMemory, MarkerIndexes> = store.Table(),
  // By the survey's id and the reading's number, which counts from 1. Its owner is its crew.
  pub readings: store.Table<(Text, Int), Private<Reading>, store.InMemory, ReadingIndexes> =
    store.Table(),
  // Each time that a reading was set aside or put back, oldest first, by the reading's key.
  pub decisions: store.Table<(Text, Int), List<Decision>, store.InMemory, DecisionIndexes> =
    store.Table(),
  // Each distance that a reading was given after it was reported, oldest first, by its key.
  pub corrections: store.Table<(Text, Int), List<Correction>, store.InMemory, CorrectionIndexes> =
    store.Table(),
}

pub State is store.Tables

pub data HolderIndexes { holder: store.Index<Text> }

pub HolderIndexes is store.Indexes<Text, Text> {
  fn add_keys(edit self, _name_key: Text, user_id: Text) { @holder.add(user_id) }
}

pub data MembershipIndexes { crew: store.Index<Text> }

pub MembershipIndexes is store.Indexes<Text, Text> {
  fn add_keys(edit self, _user_id: Text, crew_id: Text) { @crew.add(crew_id) }
}

// `label` isn't unique, since earlier releases let in names that only looked the same.
pub data MarkerIndexes { name: store.Index<(Text, Text)>, label: store.Index<(Text, Text)> }

pub MarkerIndexes is store.Indexes<(Text, Text), Marker> {
  fn add_keys(edit self, key: (Text, Text), marker: Marker) {
    @name.add_unique((key.0, unicode.name_key(marker.name)))
    @label.add((key.0, names.label_key(marker.name)))
  }
}

pub data ReadingIndexes { marker: store.Index<Text>, reporter: store.Index<Text> }

pub ReadingIndexes is store.Indexes<(Text, Int), Private<Reading>> {
  fn add_keys(edit self, _key: (Text, Int), stored: Private<Reading>) {
    reading = stored.read_for_index(@marker)
    @marker.add(reading.from_id)
    @marker.add(reading.to_id)
    @reporter.add(stored.read_for_index(@reporter).reporter_id)
  }
}

pub data DecisionIndexes { maker: store.Index<Text> }

pub DecisionIndexes is store.Indexes<(Text, Int), List<Decision>> {
  fn add_keys(edit self, _key: (Text, Int), history: List<Decision>) {
    for decision in history { @maker.add(decision.by_id) }
  }
}

pub data CorrectionIndexes { maker: store.Index<Text> }

pub CorrectionIndexes is store.Indexes<(Text, Int), List<Correction>> {
  fn add_keys(edit self, _key: (Text, Int), history: List<Correction>) {
    for correction in history { @maker.add(correction.by_id) }
  }
}

pub const database = saved_state.Database<State>.new()

// Users sign in with an email address that they've shown is theirs. Their session is in a cookie.
pub const store_options: saved_state.Options = saved_state.Options {
  members: members.Options {
    token_transport: :cookie,
    names: :confirmed_emails,
    top_role: Role.chief.rank(),  // so that a chief who leaves can be removed by another
  },
}

pub State is saved_state.Stored {
  keeps_members = true
  keeps_jobs = true
  staff_role = Role.chief.rank()

  // This runs after every change, and nothing is saved if a rule is broken.
  fn rules(before: State, after: State, edit tx: saved_state.Tx) {
    // A new table won't compile until it's listed here, which is the time to give it a rule.
    State {
      names: _,
      name_holders: _,
      name_sharers: _,
      senders: _,
      crews: _,
      memberships: _,
      surveys: _,
      locked_names: _,
      markers: _,
      readings: _,
      decisions: _,
      corrections: _,
    } = after

    rules.check_names(before, after, edit tx)
    rules.check_admissions(before, after, edit tx)
    rules.check_surveys(before, after, edit tx)
    rules.check_readings(before, after, edit tx)
    rules.check_decisions(before, after, edit tx)
    rules.check_corrections(before, after, edit tx)

    // These two are about the whole record. Keep at least one `proved require` here, since only a
    // function that has its own leaves those of the groups above for each mutation to prove.
    kept_times = tx.keeps_rule(
      "a reading, a decision or a correction has the time that it was saved",
      rules.records_the_time(before, after, tx.now),
    )
    proved require kept_times

    kept_limits = tx.keeps_rule(
      "only a chief can add without limit to what's never removed",
      roles.is_chief(tx.role) or rules.stays_within_limits(before, after),
    )
    proved require kept_limits
  }

  // These run after every change too, and a new release tests them on the rows that it starts with.
  fn invariants(before: State, after: State, edit checks: saved_state.Checks) {
    kept_known_markers = checks.keeps_rule(
      "a survey's known height is at one of its markers",
      rules.keeps_known_markers(before, after),
    )
    proved require kept_known_markers

    kept_measured_markers = checks.keeps_rule(
      "a reading is between two of its survey's markers",
      rules.keeps_measured_markers(before, after),
    )
    proved require kept_measured_markers

    kept_decided_readings = checks.keeps_rule(
      "a decision is about a reading that's on record",
      rules.decides_on_readings(before, after),
    )
    proved require kept_decided_readings

    kept_corrected_readings = checks.keeps_rule(
      "a correction is about a reading that's on record",
      rules.corrects_readings(before, after),
    )
    proved require kept_corrected_readings

    kept_reporting_crews = checks.keeps_rule(
      "a reading's crew stays on record",
      rules.keeps_reporting_crews(before, after),
    )
    proved require kept_reporting_crews
  }
}

pub fn State.is_measured(self, marker_id: Str) -> Bool {
  @readings.count_by(it => it.marker, marker_id) > 0
}

// Whether someone has ever reported a reading, decided on one or corrected one.
pub fn State.is_on_record(self, user_id: Str) -> Bool {
  @readings.count_by(it => it.reporter, user_id) > 0
    or @decisions.count_by(it => it.maker, user_id) > 0
    or @corrections.count_by(it => it.maker, user_id) > 0
}

pub fn State.count_names_held(self, user_id: Str) -> Int {
  @name_holders.count_by(it => it.holder, user_id)
}
