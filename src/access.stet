// Who may see and do what. Queries and mutations get their rows from these functions, and don't
// test the user themselves.
import calls
import server/backend { User }
import server/private_rows
import ./names
import ./roles
import ./rows { Correction, Decision, Marker, Reading, Survey }
import ./state { State }

// Someone who may see the mine's surveys. Only `viewer` makes one, so a query can't skip its test.
pub check Viewer { pub readonly id: Text, pub readonly crew_id: Text?, pub readonly is_chief: Bool }

// Anyone can make an account, so that alone lets nobody in.
pub fn is_let_in(db: State, user_id: Str, rank: Int) -> Bool {
  roles.is_chief(rank) or db.memberships.has(user_id)
}

pub fn viewer(db: State, user: User) -> Viewer {
  claim succeeds == (roles.is_chief(user.role) or db.memberships.row(user.id) is not none)

  if not is_let_in(db, user.id, user.role) {
    fail calls.forbidden("You'll see the surveys once a chief surveyor has put you in a crew.")
  }

  Viewer { id: user.id, crew_id: db.memberships.get(user.id), is_chief: roles.is_chief(user.role) }
}

// Refuses anyone but a chief. `deed` ends the sentence that tells them so.
pub fn check_chief(user: User, deed: Str) {
  claim succeeds == roles.is_chief(user.role)

  if not roles.is_chief(user.role) { fail calls.forbidden("Only a chief surveyor can {deed}.") }
}

// A surveyor could choose a name that looks like another's, and so pass their readings off.
pub fn may_rename_self(db: State, user: User) -> Bool {
  roles.is_chief(user.role) or not names.was_let_in(db, user.id)
}

// It isn't given the name, so the refusal can't tell anyone which are taken.
pub fn check_may_rename_self(db: State, user: User) {
  if not may_rename_self(db, user) {
    fail calls.forbidden("Only a chief surveyor can change your name. Ask one if it's wrong.")
  }
}

// ## Surveys

pub fn survey_ids(db: State, _viewer: Viewer) -> List<Text> { db.surveys.all().keys() }

pub fn survey(db: State, _viewer: Viewer, id: Str) -> Survey {
  db.surveys.get(id) else fail calls.not_found("There's no such survey.")
}

// Returns a survey that's about to be changed, unless it's locked.
pub fn unlocked_survey(db: State, user: User, id: Str) -> Survey {
  saved = survey(db, viewer(db, user), id)
  if saved.is_locked {
    fail calls.invalid("{saved.name} is locked. A chief surveyor can unlock it.")
  }

  saved
}

// Each marker's id and row, in the order that they were listed.
pub fn markers(db: State, _viewer: Viewer, survey_id: Str) -> List<(Text, Marker)> {
  db.markers.all().under(survey_id).to_list().map(((key, marker)) => (key.1, marker))
}

// ## Readings

// Each reading's number, its crew's id and its row. Crews pool their readings, so a viewer sees
// those of every crew.
pub fn readings(db: State, _viewer: Viewer, survey_id: Str) -> List<(Int, Text, Reading)> {
  claim result.size == db.readings.count_in(:under(survey_id))
  claim every i in 1..result.size { result[i - 1].0 < result[i].0 }
  claim every (number, crew_id, reading) in result {
    db.readings.row((survey_id, number)) is some(stored)
      and stored.owner == crew_id
      and stored.read(private_rows.read_as(crew_id)) == reading
  }

  claim every number: Int {
    db.readings.row((survey_id, number)) is none or result.any(it => it.0 == number)
  }

  saved = db.readings.all().under(survey_id).to_list()
  prove every (key, stored) in saved { key.0 == survey_id and db.readings.row(key) == stored }
  prove every i in 1..saved.size { saved[i - 1].0.1 < saved[i].0.1 }
  saved.map(((key, stored)) => {
    reading = stored.read(private_rows.read_as(stored.owner)) else never
    (key.1, copy stored.owner, copy reading)
  })
}

pub fn Viewer.may_report_for(self, crew_id: Str) -> Bool { @is_chief or @crew_id == crew_id }

pub fn check_may_report(viewer: Viewer, crew_id: Str) {
  if not viewer.may_report_for(crew_id) {
    fail calls.forbidden("You aren't in that crew, so you can't report for it.")
  }
}

pub fn corrections(db: State, _viewer: Viewer, survey_id: Str, number: Int) -> List<Correction> {
  db.corrections.get((survey_id, number)) else []
}

// ## Decisions

// Each is kept for good and sent with its survey, so without a limit one crew could swamp that.
const most_crew_decisions = 6

pub fn decisions(db: State, _viewer: Viewer, survey_id: Str, number: Int) -> List<Decision> {
  db.decisions.get((survey_id, number)) else []
}

// Returns why the viewer may not set aside or put back a reading of this crew's, or none if they
// may. The page is sent this too, so it offers only what the server would allow.
pub fn decision_refusal(viewer: Viewer, crew_id: Str, so_far: [Decision]) -> Str? {
  claim if viewer.is_chief { result is none }
  claim if not viewer.is_chief and viewer.crew_id != crew_id { result is not none }
  claim if viewer.crew_id == crew_id and so_far.is_empty() { result is none }

  decision_rules(
    viewer.is_chief,
    is_own: viewer.crew_id == crew_id,
    is_last_by_chief: so_far.last()?.is_by_chief else false,
    is_long: so_far.size >= most_crew_decisions,
  )
}

table decision_rules(is_chief: Bool, is_own: Bool, is_last_by_chief: Bool, is_long: Bool) -> Str? {
  true  | _     | _     | _     => none
  false | true  | false | false => none
  false | true  | false | true  => "This reading has been set aside and put back so often that only a chief can change it now."
  false | true  | true  | _     => "A chief surveyor decided on this reading, so only a chief can change that."
  false | false | _     | _     => "Only a chief surveyor can set aside or put back another crew's reading."
}

// Returns a reading's decisions, if the viewer may make another.
pub fn decisions_to_add_to(
  db: State,
  viewer: Viewer,
  survey_id: Str,
  number: Int,
) -> List<Decision> {
  stored =
    db.readings.get((survey_id, number)) else fail calls.not_found("There's no such reading.")
  so_far = decisions(db, viewer, survey_id, number)
  if decision_refusal(viewer, stored.owner, so_far) is some(reason) { fail calls.forbidden(reason) }
  so_far
}

// Refuses a list of readings for the sake of one that the viewer may not decide on, and says which.
pub fn check_may_include(db: State, viewer: Viewer, survey_id: Str, number: Int) {
  _ = decisions_to_add_to(db, viewer, survey_id, number) catch refusal {
    fail calls.forbidden("Nothing was set aside, because of reading {number}. {refusal.message}")
  }
}
