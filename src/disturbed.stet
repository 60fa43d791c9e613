// Setting aside all the readings to and from a marker that has been knocked out of place.
import calls { Seen }
import server/backend { Tx, User }
import ./access { Viewer }
import ./decisions { Subject }
import ./markers
import ./names
import ./rows { Decision, Reason }
import ./state { State }

// What a form listed: a marker's readings that aren't set aside, in number order.
pub data Listing { marker_id: Text, readings: List<Subject> }

export mutation set_aside(
  user: User,
  edit db: State,
  edit tx: Tx,
  survey_id: Text,
  seen: Seen<Listing>,
  reason: Reason,
) {
  _ = access.unlocked_survey(db, user, survey_id)
  (viewer, marker_id) = (access.viewer(db, user), seen.value.marker_id)
  name = markers.find(db, survey_id, marker_id).name
  readings = still_counting(db, viewer, survey_id, marker_id)
  seen.check_unchanged(
    Listing { marker_id, readings },
    message: "The readings at {name} have just changed. Look again before you set them aside.",
  )

  if readings.is_empty() {
    fail calls.invalid("{name} has no readings left to set aside.")
  }

  for it in readings { access.check_may_include(db, viewer, survey_id, it.number) }
  names.check_holds_own(db, user.id)
  for it in readings {
    decisions.record(user, edit db, tx, survey_id, it.number, :set_aside, reason)
  }
}

fn still_counting(db: State, viewer: Viewer, survey_id: Str, marker_id: Str) -> List<Subject> {
  access.readings(db, viewer, survey_id)
    .filter(((number, _, saved)) => {
      (saved.from_id == marker_id or saved.to_id == marker_id)
        and access.history(db, viewer, survey_id, number).last()?.ruling != :set_aside
    })
    .map(((number, _, _)) => Subject {
      number,
      decision_count: access.history(db, viewer, survey_id, number).size,
    })
}
