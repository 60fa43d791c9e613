// Giving a saved reading a distance, or correcting it. What was reported is never touched.
import calls { Seen }
import server/backend { Tx, User }
import server/private_rows
import ../share/measures { Distance }
import ../share/survey { Correction, ReadingToCorrect }
import ./access
import ./locked_names
import ./names
import ./roles
import ./rows { Names, Reason }
import ./state { State }

pub fn shown(db: State, kept: Names?, saved: rows.Correction) -> Correction {
  by = locked_names.person_on_record(db, kept, saved.by_id)
  Correction { distance: saved.distance, reason: saved.reason, by, at: saved.at }
}

// The distance that counts.
pub fn latest(reading: rows.Reading, history: [rows.Correction]) -> Distance? {
  if history.last() is some(correction) { correction.distance } else { reading.distance }
}

spec fn is_acceptable(
  db: State,
  user: User,
  survey_id: Str,
  as_seen: ReadingToCorrect,
  distance: Distance,
) -> Bool {
  stored = db.readings.row((survey_id, as_seen.number)) else return false
  reported = stored.read(private_rows.read_as(stored.owner)) else return false
  history = db.corrections.row((survey_id, as_seen.number)) else []
  is_same = if history.is_empty() {
    reported.distance == distance
  } else {
    history[history.size - 1].distance == distance
  }

  roles.is_chief(user.role)
    and names.holds_own(db, user.id)
    and db.surveys.row(survey_id)?.is_locked == false
    and as_seen.correction_count == history.size
    and not is_same
}

export mutation correct(
  user: User,
  edit db: State,
  edit tx: Tx,
  survey_id: Text,
  seen: Seen<ReadingToCorrect>,
  distance: Distance,
  reason: Reason,
) {
  spec key = (survey_id, seen.value.number)
  claim succeeds == is_acceptable(old db, user, survey_id, seen.value, distance)
  claim if succeeds {
    db.corrections.differs_only_at((old db).corrections, key)
      and db.corrections.row(key) is some(saved)
      and saved.last() is some(made)
      and made.distance == distance
      and made.reason == reason
  }

  // It doesn't use up a crew's decisions, or take away their say over the reading.
  claim identical(db.decisions, (old db).decisions)

  access.check_chief(user, "change a reading's distance")
  _ = access.unlocked_survey(db, user, survey_id)
  (viewer, number) = (access.viewer(db, user), seen.value.number)
  (_, _, reading) = access.readings(db, viewer, survey_id).first_where(it => it.0 == number)
    else fail calls.not_found("There's no such reading.")
  var history = access.corrections(db, viewer, survey_id, number)
  seen.check_unchanged(
    ReadingToCorrect { number, correction_count: history.size },
    message: "Someone has just changed this reading's distance. Look again before you correct it.",
  )

  if latest(reading, history) == distance {
    fail calls.invalid("That's already its distance.", field: "distance")
  }

  names.check_holds_own(db, user.id)
  history.push(rows.Correction { distance, reason, by_id: user.id, at: tx.now })
  db.corrections.put((survey_id, number), history)
}
