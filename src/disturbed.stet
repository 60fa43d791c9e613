// Setting aside all the readings to and from a marker that has been knocked out of place.
import calls { Seen }
import server/backend { Tx, User }
import server/private_rows
import ../share/survey { ReadingToDecide }
import ./access { Viewer }
import ./decisions
import ./markers
import ./names
import ./roles
import ./rows { Decision, Reason }
import ./state { State }

// What a form listed: a marker's readings that aren't set aside, in number order.
pub data Listing { marker_id: Text, readings: List<ReadingToDecide> }

// Whether a reading is to or from the marker, and isn't set aside.
spec fn counts_at(db: State, survey_id: Str, marker_id: Str, number: Int) -> Bool {
  stored = db.readings.row((survey_id, number)) else return false
  saved = stored.read(private_rows.read_as(stored.owner)) else return false
  history = db.decisions.row((survey_id, number)) else []
  (saved.from_id == marker_id or saved.to_id == marker_id) and history.last()?.ruling != :set_aside
}

// It has all such readings and no others, in number order, and none has been decided on since.
spec fn is_up_to_date(
  db: State,
  survey_id: Str,
  marker_id: Str,
  listed: [ReadingToDecide],
) -> Bool {
  (every i in 1..listed.size { listed[i - 1].number < listed[i].number })
    and (every it in listed {
      counts_at(db, survey_id, marker_id, it.number)
        and it.decision_count == (db.decisions.row((survey_id, it.number))?.size else 0)
    })
    and every number: Int {
      if counts_at(db, survey_id, marker_id, number) { listed.any(it => it.number == number) }
    }
}

// Only one list is up to date, so comparing a form's list with the server's refuses no good one.
proof fn are_the_same(
  db: State,
  survey_id: Str,
  marker_id: Str,
  one: [ReadingToDecide],
  other: [ReadingToDecide],
) {
  claim if is_up_to_date(db, survey_id, marker_id, one)
      and is_up_to_date(db, survey_id, marker_id, other) {
    one == other
  }

  if is_up_to_date(db, survey_id, marker_id, one)
      and is_up_to_date(db, survey_id, marker_id, other) {
    prove every it in one { other.has(it) }
    prove every it in other { one.has(it) }
    proof same_members_sorted(one, other, (a, b) => a.number < b.number)
  }
}

// The reading's record has gained just this decision.
spec fn has_gained(before: State, after: State, key: (Text, Int), made: Decision) -> Bool {
  history = after.decisions.row(key) else return false
  history.last() == made and history[..history.size - 1] == (before.decisions.row(key) else [])
}

spec fn made_by(user: User, at: Moment, reason: Reason) -> Decision {
  Decision {
    ruling: :set_aside,
    reason,
    by_id: user.id,
    is_by_chief: roles.is_chief(user.role),
    at,
  }
}

spec fn touches_only(
  before: State,
  after: State,
  survey_id: Str,
  listed: [ReadingToDecide],
) -> Bool {
  every key: (Text, Int) {
    after.decisions.row(key) == before.decisions.row(key)
      or (key.0 == survey_id and listed.any(it => it.number == key.1))
  }
}

export mutation set_aside(
  user: User,
  edit db: State,
  edit tx: Tx,
  survey_id: Text,
  seen: Seen<Listing>,
  reason: Reason,
) {
  spec listed = seen.value.readings
  spec made = made_by(user, (old tx).now, reason)

  // It's accepted just if the list is up to date, and each reading could be set aside by itself.
  claim succeeds
    == (not listed.is_empty()
      and (old db).markers.row((survey_id, seen.value.marker_id)) is not none
      and is_up_to_date(old db, survey_id, seen.value.marker_id, listed)
      and every it in listed {
        decisions.is_acceptable(old db, user, survey_id, it, :set_aside)
      })

  // They're all set aside, or none is.
  claim if succeeds {
    every it in listed { has_gained(old db, db, (survey_id, it.number), made) }
  }

  claim if fails { identical(db, old db) }

  // No other reading is touched, in this survey or another, and nor is anything else.
  claim touches_only(old db, db, survey_id, listed)
  claim identical(db, State { ..old db, decisions: db.decisions })

  // No reading of a disturbed marker is left to spoil a height.
  claim if succeeds {
    every number: Int { not counts_at(db, survey_id, seen.value.marker_id, number) }
  }

  _ = access.unlocked_survey(db, user, survey_id)
  (viewer, marker_id) = (access.viewer(db, user), seen.value.marker_id)
  name = markers.find(db, survey_id, marker_id).name
  readings = still_counting(db, viewer, survey_id, marker_id)
  proof are_the_same(db, survey_id, marker_id, listed, readings)
  seen.check_unchanged(
    Listing { marker_id, readings },
    message: "The readings at {name} have just changed. Look again before you set them aside.",
  )

  if readings.is_empty() {
    fail calls.invalid("{name} has no readings left to set aside.")
  }

  for done, reading in readings {
    invariant every i in 0..done {
      decisions.is_theirs_to_make(db, user, survey_id, readings[i].number)
    }

    access.check_may_include(db, viewer, survey_id, reading.number)
  }

  names.check_holds_own(db, user.id)
  record_each(user, edit db, tx, survey_id, readings, reason)
}

fn record_each(
  user: User,
  edit db: State,
  tx: Tx,
  survey_id: Str,
  listed: [ReadingToDecide],
  reason: Reason,
) {
  proved require every i in 1..listed.size { listed[i - 1].number < listed[i].number }
  spec made = made_by(user, tx.now, reason)
  claim every it in listed { has_gained(old db, db, (survey_id, it.number), made) }
  claim touches_only(old db, db, survey_id, listed)

  for done, reading in listed {
    invariant every i in 0..done { has_gained(old db, db, (survey_id, listed[i].number), made) }
    invariant touches_only(old db, db, survey_id, listed[..done])

    prove every i in 0..done { listed[i].number != reading.number }
    decisions.record(user, edit db, tx, survey_id, reading.number, :set_aside, reason)
  }
}

fn still_counting(
  db: State,
  viewer: Viewer,
  survey_id: Str,
  marker_id: Str,
) -> List<ReadingToDecide> {
  claim is_up_to_date(db, survey_id, marker_id, result)

  access.readings(db, viewer, survey_id)
    .filter(((number, _, saved)) => {
      (saved.from_id == marker_id or saved.to_id == marker_id)
        and access.decisions(db, viewer, survey_id, number).last()?.ruling != :set_aside
    })
    .map(((number, _, _)) => ReadingToDecide {
      number,
      decision_count: access.decisions(db, viewer, survey_id, number).size,
    })
}
