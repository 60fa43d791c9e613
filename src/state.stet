// What the server saves, and the rules that every change has to follow. Rows are held in memory,
// and each change is synced to a log on disk before the reply is sent.
import unicode
import server/members
import server/private_rows { Private }
import server/saved_state
import server/store
import ./labels
import ./roles { Role }
import ./rows { Correction, Crew, Decision, Marker, Names, Reading, Survey, UserName }
import ./rules

// access.stet says who may see these rows.
pub type State {
  // By user id. Show these to others, and not email addresses.
  pub names: store.Table<Text, UserName> = store.Table(),
  // The id of whoever holds each name, by `names.key_of` it.
  pub name_holders: store.Table<Text, Text, store.InMemory, HolderIndexes> = store.Table(),
  // The first release's people who were let in under a name that went to another, by user id. They
  // may hold no name, so once they're shut out, nothing else would tell them from newcomers.
  pub name_sharers: store.Table<Text, ()> = store.Table(),
  // The id of the chief who last sent each open invitation, by the invitee's id. Earlier releases
  // didn't keep this, so their invitations have no row.
  pub senders: store.Table<Text, Text> = store.Table(),
  pub crews: store.Table<Text, Crew> = store.Table(),  // by id
  // The id of each person's crew, by user id.
  pub memberships: store.Table<Text, Text, store.InMemory, MembershipIndexes> = store.Table(),
  pub surveys: store.Table<Text, Survey> = store.Table(),  // by id
  // The names that each locked survey shows, by its id, so that no renaming changes it.
  pub locked_names: store.Table<Text, Names> = store.Table(),
  // By the survey's id and the marker's.
  pub markers: store.Table<(Text, Text), Marker, store.InMemory, MarkerIndexes> = store.Table(),
  // By the survey's id and the reading's number, which counts from 1. Its owner is its crew.
  pub readings: store.Table<(Text, Int), Private<Reading>, store.InMemory, ReadingIndexes> =
    store.Table(),
  // Each time that a reading was set aside or put back, oldest first, by the reading's key.
  pub decisions: store.Table<(Text, Int), List<Decision>, store.InMemory, DecisionIndexes> =
    store.Table(),
  // Each distance that a reading was given after it was reported, oldest first, by its key.
  pub corrections: store.Table<(Text, Int), List<Correction>, store.InMemory, CorrectionIndexes> =
    store.Table(),
}

pub State is store.Tables

pub data HolderIndexes { holder: store.Index<Text> }

pub HolderIndexes is store.Indexes<Text, Text> {
  fn add_keys(edit self, _name_key: Text, user_id: Text) { @holder.add(user_id) }
}

pub data MembershipIndexes { crew: store.Index<Text> }

pub MembershipIndexes is store.Indexes<Text, Text> {
  fn add_keys(edit self, _user_id: Text, crew_id: Text) { @crew.add(crew_id) }
}

// `label` isn't unique, since earlier releases let in names that only looked the same.
pub data MarkerIndexes { name: store.Index<(Text, Text)>, label: store.Index<(Text, Text)> }

pub MarkerIndexes is store.Indexes<(Text, Text), Marker> {
  fn add_keys(edit self, key: (Text, Text), marker: Marker) {
    @name.add_unique((key.0, unicode.name_key(marker.name)))
    @label.add((key.0, labels.key_of(marker.name)))
  }
}

pub data ReadingIndexes { marker: store.Index<Text>, reporter: store.Index<Text> }

pub ReadingIndexes is store.Indexes<(Text, Int), Private<Reading>> {
  fn add_keys(edit self, _key: (Text, Int), stored: Private<Reading>) {
    reading = stored.read_for_index(@marker)
    @marker.add(reading.from_id)
    @marker.add(reading.to_id)
    @reporter.add(stored.read_for_index(@reporter).reporter_id)
  }
}

pub data DecisionIndexes { maker: store.Index<Text> }

pub DecisionIndexes is store.Indexes<(Text, Int), List<Decision>> {
  fn add_keys(edit self, _key: (Text, Int), history: List<Decision>) {
    for decision in history { @maker.add(decision.by_id) }
  }
}

pub data CorrectionIndexes { maker: store.Index<Text> }

pub CorrectionIndexes is store.Indexes<(Text, Int), List<Correction>> {
  fn add_keys(edit self, _key: (Text, Int), history: List<Correction>) {
    for correction in history { @maker.add(correction.by_id) }
  }
}

pub const database = saved_state.Database<State>.new()

// Users sign in with an email address that they've shown is theirs. Their session is in a cookie.
pub const store_options: saved_state.Options = saved_state.Options {
  members: members.Options {
    token_transport: :cookie,
    names: :confirmed_emails,
    top_role: Role.chief.rank(),  // so that a chief who leaves can be removed by another
  },
}

pub State is saved_state.Stored {
  keeps_members = true
  keeps_jobs = true
  staff_role = Role.chief.rank()

  // This runs after every change, and nothing is saved if a rule is broken. `stet prove` shows that
  // no mutation breaks one that has a `proved require`.
  fn rules(before: State, after: State, edit tx: saved_state.Tx) {
    // A new table won't compile until it's listed here, which is the time to give it a rule.
    State {
      names: _,
      name_holders: _,
      name_sharers: _,
      senders: _,
      crews: _,
      memberships: _,
      surveys: _,
      locked_names: _,
      markers: _,
      readings: _,
      decisions: _,
      corrections: _,
    } = after

    (user_id, is_chief, now) = (copy tx.user_id, roles.is_chief(tx.role), tx.now)

    kept_own_name = tx.keeps_rule(
      "only a chief can set someone else's name",
      is_chief or rules.sets_only_own_name(before, after, user_id),
    )
    proved require kept_own_name

    kept_given_names = tx.keeps_rule(
      "once someone has been let in, only a chief can change their name",
      is_chief or rules.renames_only_newcomers(before, after),
    )
    proved require kept_given_names

    kept_sharers = tx.keeps_rule(
      "someone who was let in under a shared name never becomes a newcomer",
      rules.remembers_sharers(before, after),
    )
    proved require kept_sharers

    kept_admissions = tx.keeps_rule(
      "whoever is put in a crew holds their name",
      rules.puts_only_holders_in_crews(before, after),
    )
    proved require kept_admissions

    // Stet's library keeps the roles, and a proof can't tell which changes leave them alone.
    tx.guard_rule(
      "whoever is made a chief holds their name",
      rules.makes_only_holders_chiefs(after, tx.members.new_roles()),
    )

    kept_senders = tx.keeps_rule(
      "only a chief sends an invitation, and in their own name",
      rules.invites_as_self(before, after, user_id, is_chief),
    )
    proved require kept_senders

    // The library also keeps who is disabled, so this one can't be proved either.
    has_senders = rules.has_senders_in_charge(after, id => tx.members.get(id))
    tx.guard_rule("no invitation outlasts its sender's being a chief", has_senders)

    kept_holders = tx.keeps_rule(
      "nobody takes a name that is or was someone else's",
      rules.keeps_names_apart(before, after),
    )
    proved require kept_holders

    kept_few_names =
      tx.keeps_rule("no renaming takes anyone past 20 names", rules.has_few_names(before, after))
    proved require kept_few_names

    kept_old_signatures = tx.keeps_rule(
      "someone who is on the record only changes to a name that they hold",
      rules.renames_record_to_own_name(before, after),
    )
    proved require kept_old_signatures

    kept_signatures = tx.keeps_rule(
      "only the holder of a name reports, decides or corrects under it",
      rules.records_under_own_name(before, after, user_id),
    )
    proved require kept_signatures

    kept_crews = tx.keeps_rule(
      "only a chief can form a crew, or say who is in it",
      is_chief or rules.has_same_crews(before, after),
    )
    proved require kept_crews

    kept_setups = tx.keeps_rule(
      "only a chief can set up a survey",
      is_chief or rules.has_same_setups(before, after),
    )
    proved require kept_setups

    kept_locks =
      tx.keeps_rule("nothing in a locked survey changes", rules.leaves_locked_alone(before, after))
    proved require kept_locks

    kept_locked_names = tx.keeps_rule(
      "a locked survey keeps the names that it showed",
      rules.keeps_locked_names(before, after),
    )
    proved require kept_locked_names

    kept_record = tx.keeps_rule(
      "a reading is only ever added, after the others",
      rules.only_adds_readings(before, after),
    )
    proved require kept_record

    kept_names = tx.keeps_rule(
      "only a chief can enter a reading for another crew",
      rules.reports_as_self(before, after, user_id, is_chief),
    )
    proved require kept_names

    kept_distances = tx.keeps_rule(
      "while a survey has a rate, a new reading has a distance",
      rules.reports_needed_distances(before, after),
    )
    proved require kept_distances

    kept_own_crew = tx.keeps_rule(
      "only a chief can set aside another crew's reading",
      is_chief or rules.decides_for_own_crew(before, after, user_id),
    )
    proved require kept_own_crew

    kept_last_word = tx.keeps_rule(
      "only a chief can overrule a chief",
      is_chief or rules.overrules_no_chief(before, after),
    )
    proved require kept_last_word

    kept_decisions = tx.keeps_rule(
      "a decision stays on record, in its maker's name",
      rules.only_adds_decisions(before, after, user_id, is_chief),
    )
    proved require kept_decisions

    kept_reported_distances = tx.keeps_rule(
      "only a chief can change a saved reading's distance",
      is_chief or rules.has_same_corrections(before, after),
    )
    proved require kept_reported_distances

    kept_corrections = tx.keeps_rule(
      "a correction stays on record, in its maker's name",
      rules.only_adds_corrections(before, after, user_id),
    )
    proved require kept_corrections

    kept_times = tx.keeps_rule(
      "a reading, a decision or a correction has the time that it was saved",
      rules.records_the_time(before, after, now),
    )
    proved require kept_times

    kept_limits = tx.keeps_rule(
      "only a chief can add without limit to what's never removed",
      is_chief or rules.stays_within_limits(before, after),
    )
    proved require kept_limits
  }

  // These run after every change too, and a new release tests them on the rows that it starts with.
  fn invariants(before: State, after: State, edit checks: saved_state.Checks) {
    kept_known_markers = checks.keeps_rule(
      "a survey's known height is at one of its markers",
      rules.keeps_known_markers(before, after),
    )
    proved require kept_known_markers

    kept_measured_markers = checks.keeps_rule(
      "a reading is between two of its survey's markers",
      rules.keeps_measured_markers(before, after),
    )
    proved require kept_measured_markers

    kept_decided_readings = checks.keeps_rule(
      "a decision is about a reading that's on record",
      rules.decides_on_readings(before, after),
    )
    proved require kept_decided_readings

    kept_corrected_readings = checks.keeps_rule(
      "a correction is about a reading that's on record",
      rules.corrects_readings(before, after),
    )
    proved require kept_corrected_readings

    kept_reporting_crews = checks.keeps_rule(
      "a reading's crew stays on record",
      rules.keeps_reporting_crews(before, after),
    )
    proved require kept_reporting_crews
  }
}

pub fn State.is_measured(self, marker_id: Str) -> Bool {
  @readings.count_by(it => it.marker, marker_id) > 0
}

// Whether someone has ever reported a reading, decided on one or corrected one.
pub fn State.is_on_record(self, user_id: Str) -> Bool {
  @readings.count_by(it => it.reporter, user_id) > 0
    or @decisions.count_by(it => it.maker, user_id) > 0
    or @corrections.count_by(it => it.maker, user_id) > 0
}

pub fn State.count_names_held(self, user_id: Str) -> Int {
  @name_holders.count_by(it => it.holder, user_id)
}
