// Proves that someone who is in no crew learns nothing of the mine. Nothing calls this code.
import calls { CallError, Edit, Seen }
import server/backend { Tx, User }
import ../share/findings { Sheet }
import ../share/measures { Distance }
import ../share/survey { Marker, MarkerName, ReadingToCorrect, ReadingToDecide, Ruling, Setup }
import ./crews
import ./decisions
import ./distances
import ./disturbed { Listing }
import ./example
import ./markers
import ./names { Named }
import ./readings { Report }
import ./roles
import ./rows { CrewName, Reason }
import ./state { State }
import ./surveys { NewSurvey }

// Each export that's about surveys or crews, with its arguments. Add a case for each new one.
pub type Call =
  | list_surveys
  | get_survey(id: Text)
  | create_survey(start: NewSurvey)
  | set_up(id: Text, change: Edit<Setup>)
  | lock(id: Text, seen: Seen<Sheet>)
  | unlock(id: Text)
  | load_example
  | add_markers(survey_id: Text, names: List<Text>)
  | rename_marker(survey_id: Text, id: Text, name: Edit<MarkerName>)
  | remove_marker(survey_id: Text, seen: Seen<Marker>)
  | crews_to_report_for
  | report(survey_id: Text, report: Report)
  | decide(survey_id: Text, seen: Seen<ReadingToDecide>, ruling: Ruling, reason: Reason)
  | set_aside_at_marker(survey_id: Text, seen: Seen<Listing>, reason: Reason)
  | correct(survey_id: Text, seen: Seen<ReadingToCorrect>, distance: Distance, reason: Reason)
  | list_crews
  | add_crew(name: CrewName)
  | rename_crew(id: Text, name: Edit<CrewName>)
  | disband(id: Text)
  | assign(seen: Seen<Named>, crew_id: Text?)

// They're refused, and in the same way on any two servers, whatever those have saved.
pub fn tells_a_stranger_nothing(
  edit one: State,
  edit other: State,
  edit tx: Tx,
  user: User,
  call: Call,
) -> ProofOnly<Bool> fails nothing {
  claim result

  if roles.is_chief(user.role) or one.memberships.has(user.id) or other.memberships.has(user.id) {
    return proof_only(true)
  }

  first = refusal_of(edit one, edit tx, user, call)
  second = refusal_of(edit other, edit tx, user, call)
  proof_only(first is not none and identical(first, second))
}

fn refusal_of(edit db: State, edit tx: Tx, user: User, call: Call) -> CallError? {
  make(edit db, edit tx, user, call) catch failure {
    return match failure {
      CallError(refusal) => refusal
      else => none
    }
  }

  none
}

fn make(edit db: State, edit tx: Tx, user: User, call: Call) {
  match call {
    :list_surveys => _ = surveys.list(user, db)
    :get_survey(id) => _ = surveys.get(user, db, id)
    :create_survey(start) => _ = surveys.create(user, edit db, edit tx, start)
    :set_up(id, change) => _ = surveys.set_up(user, edit db, id, change)
    :lock(id, seen) => surveys.lock(user, edit db, id, seen)
    :unlock(id) => surveys.unlock(user, edit db, id)
    :load_example => _ = example.load(user, edit db, edit tx)
    :add_markers(survey_id, names) => markers.add(user, edit db, edit tx, survey_id, names)
    :rename_marker(survey_id, id, name) => _ = markers.rename(user, edit db, survey_id, id, name)
    :remove_marker(survey_id, seen) => markers.remove(user, edit db, survey_id, seen)
    :crews_to_report_for => _ = readings.crews_to_report_for(user, db)
    :report(survey_id, report) => _ = readings.report(user, edit db, edit tx, survey_id, report)
    :decide(survey_id, seen, ruling, reason) =>
      decisions.decide(user, edit db, edit tx, survey_id, seen, ruling, reason)
    :set_aside_at_marker(survey_id, seen, reason) =>
      disturbed.set_aside(user, edit db, edit tx, survey_id, seen, reason)
    :correct(survey_id, seen, distance, reason) =>
      distances.correct(user, edit db, edit tx, survey_id, seen, distance, reason)
    :list_crews => _ = crews.list(user, db)
    :add_crew(name) => _ = crews.add(user, edit db, edit tx, name)
    :rename_crew(id, name) => _ = crews.rename(user, edit db, id, name)
    :disband(id) => crews.disband(user, edit db, id)
    :assign(seen, crew_id) => crews.assign(user, edit db, seen, crew_id)
  }
}
