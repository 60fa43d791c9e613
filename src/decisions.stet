// Setting a reading aside, and putting it back. The reading itself is never touched.
import calls { Seen }
import server/backend { Tx, User }
import ../share/survey { Decision, ReadingToDecide, Ruling }
import ./access
import ./locked_names
import ./names
import ./roles
import ./rows { Names, Reason }
import ./state { State }

pub fn shown(db: State, kept: Names?, saved: rows.Decision) -> Decision {
  by = locked_names.person_on_record(db, kept, saved.by_id)
  Decision {
    ruling: saved.ruling,
    reason: saved.reason,
    by,
    is_by_chief: saved.is_by_chief,
    at: saved.at,
  }
}

pub spec fn is_theirs_to_make(db: State, user: User, survey_id: Str, number: Int) -> Bool {
  stored = db.readings.row((survey_id, number)) else return false
  history = db.decisions.row((survey_id, number)) else []
  is_crews_to_make = db.memberships.row(user.id) == stored.owner
    and history.last()?.is_by_chief != true
    and history.size < 6

  roles.is_chief(user.role) or is_crews_to_make
}

pub spec fn is_acceptable(
  db: State,
  user: User,
  survey_id: Str,
  as_seen: ReadingToDecide,
  ruling: Ruling,
) -> Bool {
  history = db.decisions.row((survey_id, as_seen.number)) else []
  is_theirs_to_make(db, user, survey_id, as_seen.number)
    and names.holds_own(db, user.id)
    and db.surveys.row(survey_id)?.is_locked == false
    and as_seen.decision_count == history.size
    and (ruling is :put_back) == (history.last()?.ruling == :set_aside)
}

export mutation decide(
  user: User,
  edit db: State,
  edit tx: Tx,
  survey_id: Text,
  seen: Seen<ReadingToDecide>,
  ruling: Ruling,
  reason: Reason,
) {
  spec key = (survey_id, seen.value.number)
  claim succeeds == is_acceptable(old db, user, survey_id, seen.value, ruling)
  claim if succeeds {
    db.decisions.differs_only_at((old db).decisions, key)
      and db.decisions.row(key) is some(saved)
      and saved.last() is some(latest)
      and latest.ruling == ruling
      and latest.reason == reason
  }

  _ = access.unlocked_survey(db, user, survey_id)
  number = seen.value.number
  history = access.decisions_to_add_to(db, access.viewer(db, user), survey_id, number)
  seen.check_unchanged(
    ReadingToDecide { number, decision_count: history.size },
    message: "Someone has just set this reading aside or put it back. Look again before you decide.",
  )

  if ruling == (history.last()?.ruling else :put_back) {
    standing = if ruling is :set_aside { "already" } else { "not" }
    fail calls.invalid("That reading is {standing} set aside.")
  }

  names.check_holds_own(db, user.id)
  record(user, edit db, tx, survey_id, number, ruling, reason)
}

// Adds a decision to a reading's record. The caller has checked that the user may make it.
pub fn record(
  user: User,
  edit db: State,
  tx: Tx,
  survey_id: Str,
  number: Int,
  ruling: Ruling,
  reason: Reason,
) {
  var history = db.decisions.get((survey_id, number)) else []
  is_by_chief = roles.is_chief(user.role)
  history.push(rows.Decision { ruling, reason, by_id: user.id, is_by_chief, at: tx.now })
  db.decisions.put((survey_id, number), history)
}
