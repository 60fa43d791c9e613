// The rules that every change has to follow, in the groups that state.stet runs. Each group's
// `check_` function states its rules, and what they mean follows it in the same order. `before` and
// `after` are the two sides of one change.
//
// `stet prove` shows that no mutation breaks a rule that has a `proved require`. Where a helper
// here looks like the code that it checks, keep the two apart, or one slip would change both.
import server/members { Member, NewRole }
import server/private_rows
import server/saved_state { Tx }
import ./names
import ./roles
import ./rows { Names, Reading, Survey }
import ./state { State }

// ## People's names

pub fn check_names(before: State, after: State, edit tx: Tx) {
  is_chief = roles.is_chief(tx.role)

  kept_others_names = tx.keeps_rule(
    "only a chief can set someone else's name",
    is_chief or sets_only_own_name(before, after, tx.user_id),
  )
  proved require kept_others_names

  kept_admitted_names = tx.keeps_rule(
    "once someone has been let in, only a chief can change their name",
    is_chief or renames_only_newcomers(before, after),
  )
  proved require kept_admitted_names

  kept_sharers = tx.keeps_rule(
    "someone who was let in under a shared name never becomes a newcomer",
    remembers_sharers(before, after),
  )
  proved require kept_sharers

  kept_holders_in_crews = tx.keeps_rule(
    "whoever is put in a crew holds their name",
    puts_only_holders_in_crews(before, after),
  )
  proved require kept_holders_in_crews

  // Stet's library keeps the roles, and a proof can't tell which changes leave them alone.
  tx.guard_rule(
    "whoever is made a chief holds their name",
    makes_only_holders_chiefs(after, tx.members.new_roles()),
  )

  kept_names_apart = tx.keeps_rule(
    "nobody takes a name that is or was someone else's",
    keeps_names_apart(before, after),
  )
  proved require kept_names_apart

  kept_few_names =
    tx.keeps_rule("no renaming takes anyone past 20 names", has_few_names(before, after))
  proved require kept_few_names

  kept_own_name_on_renaming = tx.keeps_rule(
    "someone who is on the record only changes to a name that they hold",
    renames_record_to_own_name(before, after),
  )
  proved require kept_own_name_on_renaming

  kept_own_name_on_recording = tx.keeps_rule(
    "only the holder of a name reports, decides or corrects under it",
    records_under_own_name(before, after, tx.user_id),
  )
  proved require kept_own_name_on_recording
}

fn sets_only_own_name(before: State, after: State, user_id: Str) -> Bool {
  after.names.all_changes(before.names, (id, _, name) => id == user_id and name is not none)
}

fn renames_only_newcomers(before: State, after: State) -> Bool {
  after.names.all_changes(before.names, (id, old_name, _) => {
    old_name is none or not was_let_in(before, id)
  })
}

fn remembers_sharers(before: State, after: State) -> Bool {
  after.name_sharers.all_old_rows(before.name_sharers, _ => false)
}

fn puts_only_holders_in_crews(before: State, after: State) -> Bool {
  after.memberships.all_changes(before.memberships, (id, _, crew_id) => {
    crew_id is none or holds_name(after, id)
  })
}

fn makes_only_holders_chiefs(after: State, new_roles: [NewRole]) -> Bool {
  new_roles.all(it => not roles.is_chief(it.role) or holds_name(after, it.id))
}

fn keeps_names_apart(before: State, after: State) -> Bool {
  stay_held = after.name_holders.all_old_rows(before.name_holders, id => not after.names.has(id))
  stay_holders = after.names.all_changes(before.names, (id, _, name) => {
    name is none or not holds_name(before, id) or holds_name(after, id)
  })

  stay_held and stay_holders
}

fn has_few_names(before: State, after: State) -> Bool {
  after.names.all_changes(before.names, (id, old_name, _) => {
    old_name is none or after.count_names_held(id) <= max(20, before.count_names_held(id))
  })
}

fn renames_record_to_own_name(before: State, after: State) -> Bool {
  after.names.all_changes(before.names, (id, old_name, name) => {
    old_name is none or name is none or not before.is_on_record(id) or holds_name(after, id)
  })
}

fn records_under_own_name(before: State, after: State, user_id: Str) -> Bool {
  after.readings.all_changes(before.readings, (_, _, _) => holds_name(after, user_id))
    and after.decisions.all_changes(before.decisions, (_, _, _) => holds_name(after, user_id))
    and after.corrections.all_changes(before.corrections, (_, _, _) => holds_name(after, user_id))
}

// Letting someone in makes them the holder of their name, and a holder stays one.
fn was_let_in(db: State, user_id: Str) -> Bool {
  db.memberships.has(user_id)
    or db.is_on_record(user_id)
    or holds_name(db, user_id)
    or db.name_sharers.has(user_id)
}

fn holds_name(db: State, user_id: Str) -> Bool {
  name = db.names.get(user_id) else return false
  db.name_holders.get(names.person_key(name)) == user_id
}

// ## Who is let in

pub fn check_admissions(before: State, after: State, edit tx: Tx) {
  is_chief = roles.is_chief(tx.role)

  kept_crews = tx.keeps_rule(
    "only a chief can form a crew, or say who is in it",
    is_chief or has_same_crews(before, after),
  )
  proved require kept_crews

  kept_true_senders = tx.keeps_rule(
    "only a chief sends an invitation, and in their own name",
    invites_as_self(before, after, tx.user_id, is_chief),
  )
  proved require kept_true_senders

  // The library also keeps who is disabled, so this one can't be proved either.
  has_senders = has_senders_in_charge(after, id => tx.members.get(id))
  tx.guard_rule("no invitation outlasts its sender's being a chief", has_senders)
}

fn has_same_crews(before: State, after: State) -> Bool {
  after.crews.all_changes(before.crews, (_, _, _) => false)
    and after.memberships.all_changes(before.memberships, (_, _, _) => false)
}

fn invites_as_self(before: State, after: State, user_id: Str, is_chief: Bool) -> Bool {
  after.senders.all_changes(before.senders, (_, _, sender_id) => {
    sender_id is none or (is_chief and sender_id == user_id)
  })
}

// It looks at every open invitation, since a change to an account doesn't show in any table here.
fn has_senders_in_charge(after: State, account_of: fn(Str) -> Member?) -> Bool {
  after.senders.all().values().all(sender_id => {
    account_of(sender_id) is some(sender) and roles.is_chief(sender.role) and not sender.disabled
  })
}

// ## Setups and locks

pub fn check_surveys(before: State, after: State, edit tx: Tx) {
  is_chief = roles.is_chief(tx.role)

  kept_setups =
    tx.keeps_rule("only a chief can set up a survey", is_chief or has_same_setups(before, after))
  proved require kept_setups

  kept_locked_surveys =
    tx.keeps_rule("nothing in a locked survey changes", leaves_locked_alone(before, after))
  proved require kept_locked_surveys

  kept_locked_names = tx.keeps_rule(
    "a locked survey keeps the names that it showed",
    keeps_locked_names(before, after),
  )
  proved require kept_locked_names
}

fn has_same_setups(before: State, after: State) -> Bool {
  after.surveys.all_changes(before.surveys, (_, _, _) => false)
    and after.markers.all_changes(before.markers, (_, _, _) => false)
}

fn leaves_locked_alone(before: State, after: State) -> Bool {
  only_unlocks = after.surveys.all_changes(before.surveys, (_, old_survey, new_survey) => {
    previous = old_survey else return true
    not previous.is_locked or new_survey == Survey { ..previous, is_locked: false }
  })

  only_unlocks
    and after.markers.all_changes(before.markers, (key, _, _) => not is_locked(before, key.0))
    and after.readings.all_changes(before.readings, (key, _, _) => not is_locked(before, key.0))
    and after.decisions.all_changes(before.decisions, (key, _, _) => not is_locked(before, key.0))
    and after.corrections.all_changes(
      before.corrections,
      (key, _, _) => not is_locked(before, key.0),
    )
}

fn keeps_locked_names(before: State, after: State) -> Bool {
  after.surveys.all_changes(
    before.surveys,
    (id, _, _) => has_names_from_its_lock(before, after, id),
  )
    and after.locked_names.all_changes(
      before.locked_names,
      (id, _, _) => has_names_from_its_lock(before, after, id),
    )
}

fn has_names_from_its_lock(before: State, after: State, survey_id: Str) -> Bool {
  if not is_locked(after, survey_id) { return true }
  kept = after.locked_names.get(survey_id) else return false
  if is_locked(before, survey_id) and before.locked_names.get(survey_id) is some(earlier) {
    return kept == earlier
  }

  kept == Names { people: before.names.all().to_map(), crews: before.crews.all().to_map() }
}

fn is_locked(db: State, survey_id: Str) -> Bool { db.surveys.get(survey_id)?.is_locked else false }

// ## Readings

pub fn check_readings(before: State, after: State, edit tx: Tx) {
  is_chief = roles.is_chief(tx.role)

  kept_readings = tx.keeps_rule(
    "a reading is only ever added, after the others",
    only_adds_readings(before, after),
  )
  proved require kept_readings

  kept_reports_to_own_crew = tx.keeps_rule(
    "only a chief can enter a reading for another crew",
    reports_as_self(before, after, tx.user_id, is_chief),
  )
  proved require kept_reports_to_own_crew

  kept_needed_distances = tx.keeps_rule(
    "while a survey has a rate, a new reading has a distance",
    reports_needed_distances(before, after),
  )
  proved require kept_needed_distances
}

fn only_adds_readings(before: State, after: State) -> Bool {
  after.readings.all_changes(before.readings, (key, old_reading, _) => {
    // The numbers have no gap, in which a later reading could be put before an earlier one.
    old_reading is none
      and before.readings.count_under(key.0) < key.1 <= after.readings.count_under(key.0)
  })
}

fn reports_as_self(before: State, after: State, user_id: Str, is_chief: Bool) -> Bool {
  all_new_readings(before, after, (_, crew_id, reading) => {
    reading.reporter_id == user_id and (is_chief or before.memberships.get(user_id) == crew_id)
  })
}

fn reports_needed_distances(before: State, after: State) -> Bool {
  all_new_readings(before, after, (survey_id, _, reading) => {
    reading.distance is not none or after.surveys.get(survey_id)?.rate is none
  })
}

// Whether each reading that the change saves passes `holds`, which gets its survey's id and its
// crew's too. A reading is private so that a query can't show it without a Viewer. A rule shows
// nobody anything, and has to judge every crew's, so this opens each as its own crew would.
fn all_new_readings(before: State, after: State, holds: fn(Str, Str, Reading) -> Bool) -> Bool {
  after.readings.all_changes(before.readings, (key, _, new_reading) => {
    stored = new_reading else return true
    reading = stored.read(private_rows.read_as(stored.owner)) else return false
    holds(key.0, stored.owner, reading)
  })
}

// ## Decisions

pub fn check_decisions(before: State, after: State, edit tx: Tx) {
  is_chief = roles.is_chief(tx.role)

  kept_decisions_to_own_crew = tx.keeps_rule(
    "only a chief can set aside another crew's reading",
    is_chief or decides_for_own_crew(before, after, tx.user_id),
  )
  proved require kept_decisions_to_own_crew

  kept_chiefs_last_word = tx.keeps_rule(
    "only a chief can overrule a chief",
    is_chief or overrules_no_chief(before, after),
  )
  proved require kept_chiefs_last_word

  kept_decisions = tx.keeps_rule(
    "a decision stays on record, in its maker's name",
    only_adds_decisions(before, after, tx.user_id, is_chief),
  )
  proved require kept_decisions
}

fn decides_for_own_crew(before: State, after: State, user_id: Str) -> Bool {
  after.decisions.all_changes(before.decisions, (key, _, _) => {
    after.readings.get(key) is some(stored) and before.memberships.get(user_id) == stored.owner
  })
}

fn overrules_no_chief(before: State, after: State) -> Bool {
  after.decisions.all_old_rows(before.decisions, history => history.last()?.is_by_chief != true)
}

fn only_adds_decisions(before: State, after: State, user_id: Str, is_chief: Bool) -> Bool {
  after.decisions.all_changes(before.decisions, (_, old_history, new_history) => {
    history = new_history else return false
    latest = history.last() else return false
    history[..history.size - 1] == (old_history else [])
      and latest.by_id == user_id
      and latest.is_by_chief == is_chief
  })
}

// ## Corrections

pub fn check_corrections(before: State, after: State, edit tx: Tx) {
  is_chief = roles.is_chief(tx.role)

  kept_corrections_to_chiefs = tx.keeps_rule(
    "only a chief can change a saved reading's distance",
    is_chief or has_same_corrections(before, after),
  )
  proved require kept_corrections_to_chiefs

  kept_corrections = tx.keeps_rule(
    "a correction stays on record, in its maker's name",
    only_adds_corrections(before, after, tx.user_id),
  )
  proved require kept_corrections
}

// The distance that was reported is in the reading's own row, which never changes.
fn has_same_corrections(before: State, after: State) -> Bool {
  after.corrections.all_changes(before.corrections, (_, _, _) => false)
}

fn only_adds_corrections(before: State, after: State, user_id: Str) -> Bool {
  after.corrections.all_changes(before.corrections, (_, old_history, new_history) => {
    history = new_history else return false
    latest = history.last() else return false
    history[..history.size - 1] == (old_history else []) and latest.by_id == user_id
  })
}

// ## The whole record
// `State.rules` states these two itself.

pub fn records_the_time(before: State, after: State, now: Moment) -> Bool {
  are_reported_now = all_new_readings(before, after, (_, _, reading) => reading.reported_at == now)

  are_decided_now = after.decisions.all_changes(before.decisions, (_, _, new_history) => {
    history = new_history else return true
    history.last()?.at == now
  })

  are_corrected_now = after.corrections.all_changes(before.corrections, (_, _, new_history) => {
    history = new_history else return true
    history.last()?.at == now
  })

  are_reported_now and are_decided_now and are_corrected_now
}

// The figures are those in NOTES.md. The other tables have a row for each account, or are only
// added to by a chief.
pub fn stays_within_limits(before: State, after: State) -> Bool {
  after.readings.all_changes(before.readings, (key, _, _) => key.1 <= 5_000)
    and after.decisions.all_changes(
      before.decisions,
      (_, _, history) => (history?.size else 0) <= 6,
    )
}

// ## How rows agree with one another
// `State.invariants` states these. A reference can be broken from either end, so each looks at two
// tables.

pub fn keeps_known_markers(before: State, after: State) -> Bool {
  is_listed = after.surveys.all_changes(before.surveys, (id, old_survey, survey) => {
    marker_id = survey?.known_marker_id else return false
    old_survey?.known_marker_id == marker_id or after.markers.has((id, marker_id))
  })

  stays_listed = after.markers.all_changes(before.markers, (key, _, marker) => {
    marker is not none or after.surveys.get(key.0)?.known_marker_id != key.1
  })

  is_listed and stays_listed
}

pub fn keeps_measured_markers(before: State, after: State) -> Bool {
  are_listed = all_new_readings(before, after, (survey_id, _, reading) => {
    after.markers.has((survey_id, reading.from_id))
      and after.markers.has((survey_id, reading.to_id))
  })

  stay_listed = after.markers.all_changes(before.markers, (key, _, marker) => {
    marker is not none or not after.is_measured(key.1)
  })

  are_listed and stay_listed
}

// Otherwise the next reading to be reported could arrive already set aside. None is ever removed.
pub fn decides_on_readings(before: State, after: State) -> Bool {
  after.decisions.all_changes(before.decisions, (key, _, _) => after.readings.has(key))
}

pub fn corrects_readings(before: State, after: State) -> Bool {
  after.corrections.all_changes(before.corrections, (key, _, _) => after.readings.has(key))
}

pub fn keeps_reporting_crews(before: State, after: State) -> Bool {
  after.crews.all_changes(before.crews, (_, _, crew) => crew is not none)
    and after.readings.all_new_values(before.readings, it => it.owner, id => after.crews.has(id))
}
