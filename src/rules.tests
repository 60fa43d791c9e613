// These tests break each rule on purpose. The mutations never do, so nothing else would notice if
// one were weakened.
import server/private_rows { Private }
import ./roles { Role }
import ./rows { Correction, Crew, Decision, Marker, Reading, UserName }
import ./testing/samples {
  name_for, names_in, older_names, reading_by, sample_state, set_aside_by, unlocked_survey,
}

// Returns whether the rules let `user_id` make this edit. Only "chief" is a chief.
fn is_allowed(user_id: Str, make_edit: fn(edit State)) -> Bool {
  is_allowed_in(sample_state(), user_id, make_edit)
}

fn is_allowed_in(before: State, user_id: Str, make_edit: fn(edit State)) -> Bool {
  role: Role = if user_id == "chief" { :chief } else { :surveyor }
  var after = copy before, tx = saved_state.fake_tx(user_id, Moment.epoch(), role.rank())
  make_edit(edit after)
  saved_state.run_rules(before, after, edit tx)
  tx.broken_rule is none
}

fn is_only_for_chief(make_edit: fn(edit State)) -> Bool {
  is_allowed("chief", make_edit) and not is_allowed("ann", make_edit)
}

fn corrected_by(by_id: Str) -> Correction {
  Correction { distance: 100, reason: "Extra zero", by_id, at: Moment.epoch() }
}

// ## People's names

test "only a chief can set someone else's name" {
  expect is_allowed("cy", db => db.names.put("cy", "Cy"))
  expect is_only_for_chief(db => db.names.put("cy", "Cy"))
  expect is_only_for_chief(db => db.names.put("bo", "Bo"))
  expect is_only_for_chief(db => db.names.remove("ann"))
}

fn take_name(edit db: State, user_id: Str, name: UserName) {
  db.names.put(user_id, name)
  db.name_holders.put(name, user_id)
}

test "once someone has been let in, only a chief can change their name" {
  var before = sample_state()
  match each(0..4) {
    0 => before.memberships.insert("cy", "day")
    1 => before.readings.insert(("open", 4), reading_by("cy", "day"))
    2 => before.name_sharers.insert("cy", ())
    else => before.name_holders.insert("cy", "cy")
  }

  expect not is_allowed_in(before, "cy", db => take_name(edit db, "cy", "cyril"))
  expect is_allowed_in(before, "chief", db => take_name(edit db, "cy", "cyril"))
}

test "someone who was let in under a shared name never becomes a newcomer" {
  var before = sample_state()
  before.name_sharers.insert("cy", ())
  expect not is_allowed_in(before, each("cy", "chief"), db => db.name_sharers.remove("cy"))
}

test "whoever is put in a crew, or is made a chief, holds their name" {
  expect is_allowed("chief", db => db.memberships.put("mal", "day"))
  expect not is_allowed("chief", db => db.memberships.put("cy", "day"))

  (db, id, role) = (sample_state(), each("mal", "cy"), each(Role.surveyor, Role.chief))
  expect makes_only_holders_chiefs(db, [NewRole { id, role: role.rank() }])
    == (id == "mal" or role is :surveyor)
}

test "nobody takes a name that is or was someone else's" {
  expect is_allowed("chief", db => take_name(edit db, "ann", "annie"))
  user_id = each("ann", "cy", "chief")
  expect not is_allowed(user_id, db => take_name(edit db, "cy", "bo"))
  expect not is_allowed(user_id, db => take_name(edit db, "ann", "bo"))
  expect not is_allowed(user_id, db => db.names.put("ann", "bo"))
  expect not is_allowed(user_id, db => db.names.put("ann", "annie"))
  expect not is_allowed(user_id, db => db.name_holders.remove("ann"))
}

test "no renaming takes anyone past 20 names" {
  held = each(19, 20)
  var before = sample_state()
  for number in 2..=held { before.name_holders.insert("ann{number}", "ann") }

  expect is_allowed_in(before, "chief", db => take_name(edit db, "ann", "annie")) == (held < 20)
}

test "someone who is on the record only changes to a name that they hold" {
  var before = sample_state()
  before.name_holders.clear()
  before.readings.insert(("open", 4), reading_by("al", "day"))
  expect is_allowed_in(before, "mal", db => db.names.put("mal", "bo"))

  user_id = each("al", "chief")  // One has only reported, and the other has only decided.
  expect not is_allowed_in(before, "chief", db => db.names.put(user_id, "bo"))
  expect is_allowed_in(before, "chief", db => take_name(edit db, user_id, "cy"))
}

test "only the holder of a name reports, decides or corrects under it" {
  before = sample_state()
  for name in [name_for("bo"), name_for("cy")] {
    var db = copy before
    db.names.put("ann", name)
    expect not is_allowed_in(
      db,
      "ann",
      it => it.readings.put(("open", 4), reading_by("ann", "day")),
    )
    expect not is_allowed_in(db, "ann", it => it.decisions.put(("open", 1), [set_aside_by("ann")]))
    db.names.put("chief", name)
    expect not is_allowed_in(db, "chief", it => it.corrections.put(("open", 1), [
      corrected_by("chief"),
    ]))
  }
}

// ## Who is let in

test "only a chief can form a crew, or say who is in it" {
  crew_id = each("day", "new")
  expect is_only_for_chief(db => db.crews.put(crew_id, Crew { name: "Shaft crew" }))
  user_id = each("ann", "bo", "mal")
  expect is_only_for_chief(db => db.memberships.put(user_id, "shaft"))
  expect is_only_for_chief(db => db.memberships.remove("bo"))
}

test "only a chief sends an invitation, and in their own name" {
  (user_id, sender_id) = (each("ann", "chief"), each("ann", "chief"))
  var after = sample_state()
  after.senders.put("cy", sender_id)
  expect invites_as_self(sample_state(), after, user_id, is_chief: user_id == "chief")
    == (user_id == "chief" and sender_id == "chief")
}

test "no invitation outlasts its sender's being a chief" {
  expect not is_allowed("chief", db => db.senders.put("cy", "chief"))  // It has no accounts.

  var db = sample_state()
  db.senders.put("cy", "eve")
  (role, disabled) = (each(Role.surveyor, Role.chief), each(false, true))
  eve = Member { id: "eve", name: "eve@example.com", role: role.rank(), disabled }
  expect has_senders_in_charge(db, _ => some(copy eve)) == (role is :chief and not disabled)
}

// ## Setups and locks

test "only a chief can set up a survey" {
  expect is_only_for_chief(db => db.surveys.put("open", Survey {
    ..unlocked_survey,
    allowed_error: 9,
  }))

  expect is_only_for_chief(db => db.surveys.put("open", Survey { ..unlocked_survey, rate: 12 }))
  expect is_only_for_chief(db => db.markers.put(("open", "c"), Marker { name: "C" }))
  expect is_only_for_chief(db => db.markers.remove(("open", "spare")))
}

test "nothing in a locked survey changes" {
  looser = Survey { ..unlocked_survey, allowed_error: 9, is_locked: each(true, false) }
  expect not is_allowed("chief", db => db.surveys.put("locked", looser))
  rated = Survey { ..unlocked_survey, rate: 12, is_locked: looser.is_locked }
  expect not is_allowed("chief", db => db.surveys.put("locked", rated))
  expect not is_allowed("chief", db => db.markers.remove(("locked", "spare")))
  expect not is_allowed("ann", db => db.readings.put(("locked", 4), reading_by("ann", "day")))
  expect not is_allowed("ann", db => db.decisions.put(("locked", 1), [set_aside_by("ann")]))
  expect not is_allowed("chief", db => db.corrections.put(("locked", 1), [corrected_by("chief")]))
  expect is_only_for_chief(db => db.surveys.put("locked", unlocked_survey))
}

fn lock_with(edit db: State, take names: Names?) {
  db.surveys.put("open", Survey { ..unlocked_survey, is_locked: true })
  if names is some(kept) { db.locked_names.put("open", kept) }
}

test "a locked survey keeps the names that it showed" {
  expect is_only_for_chief(db => lock_with(edit db, names_in(db)))
  expect not is_allowed("chief", db => lock_with(edit db, older_names(db)))
  expect not is_allowed("chief", db => lock_with(edit db, none))
  expect not is_allowed("chief", db => db.locked_names.put("locked", names_in(db)))
  expect not is_allowed("chief", db => db.locked_names.remove("locked"))
}

// ## Readings

test "a reading is only ever added, after the others" {
  another = reading_by("chief", "day")
  expect is_allowed("chief", db => db.readings.put(("open", 4), another))
  number = each(0, 1, 3, 5)
  expect not is_allowed("chief", db => db.readings.put(("open", number), another))
  expect not is_allowed(each("chief", "ann"), db => db.readings.remove(("open", 1)))
}

test "only a chief can enter a reading for another crew, and nobody in another's name" {
  expect is_allowed("ann", db => db.readings.put(("open", 4), reading_by("ann", "day")))
  expect not is_allowed("ann", db => db.readings.put(("open", 4), reading_by("ann", "night")))
  expect not is_allowed("mal", db => db.readings.put(("open", 4), reading_by("mal", "day")))
  user_id = each("al", "chief")
  expect not is_allowed(user_id, db => db.readings.put(("open", 4), reading_by("ann", "day")))
}

test "while a survey has a rate, a new reading has a distance" {
  var before = sample_state()
  before.surveys.put("open", Survey { ..unlocked_survey, rate: 12 })
  user_id = each("ann", "chief")
  expect not is_allowed_in(
    before,
    user_id,
    db => db.readings.put(("open", 4), reading_by(user_id, "day")),
  )
  measured = reading_by(user_id, "day", distance: 80)
  expect is_allowed_in(before, user_id, db => db.readings.put(("open", 4), measured))
}

// ## Decisions

fn may_decide(user_id: Str, number: Int) -> Bool {
  is_allowed(user_id, db => {
    history = db.decisions.get(("open", number)) else []
    db.decisions.put(("open", number), history + [set_aside_by(user_id)])
  })
}

test "only a chief can set aside another crew's reading" {
  expect may_decide(each("ann", "al", "chief"), each(1, 2))
  expect not may_decide(each("bo", "mal"), each(1, 2))
}

test "only a chief can overrule a chief" {
  expect may_decide("chief", 3) and not may_decide("ann", 3)
}

test "a decision stays on record, in its maker's name" {
  expect not is_allowed("chief", db => db.decisions.remove(("open", 2)))
  expect not is_allowed("chief", db => db.decisions.put(("open", 2), [set_aside_by("chief")]))
  expect not is_allowed("al", db => db.decisions.put(("open", 1), [set_aside_by("ann")]))
  as_chief = Decision { ..set_aside_by("ann"), is_by_chief: true }
  expect not is_allowed("ann", db => db.decisions.put(("open", 1), [as_chief]))
}

// ## Corrections

fn may_correct(user_id: Str, number: Int) -> Bool {
  is_allowed(user_id, db => db.corrections.put(("open", number), [corrected_by(user_id)]))
}

test "only a chief can change a saved reading's distance" {
  expect may_correct("chief", 1) and not may_correct(each("ann", "bo"), 1)
}

test "a correction stays on record, in its maker's name" {
  var before = sample_state()
  key: (Text, Int) = ("open", 1)
  (first, next) = (corrected_by("bo"), corrected_by("chief"))
  before.corrections.insert(key, [first])
  expect is_allowed_in(before, "chief", db => db.corrections.put(key, [first, next]))
  expect not is_allowed_in(before, "chief", db => db.corrections.remove(key))
  histories: List<List<Correction>> = [[], [next], [next, next], [first, first]]
  for history in histories {
    expect not is_allowed_in(before, "chief", db => db.corrections.put(key, history))
  }
}

// ## The whole record

test "a reading, a decision or a correction has the time that it was saved" {
  at = Moment.epoch() + each(1ms, -1ms)
  reading = Reading {
    from_id: "a",
    to_id: "b",
    difference: 7,
    note: "",
    reporter_id: "ann",
    reported_at: at,
  }

  expect not is_allowed("ann", db => db.readings.put(("open", 4), Private("day", reading)))
  expect not is_allowed("ann", db => db.decisions.put(("open", 1), [
    Decision { ..set_aside_by("ann"), at },
  ]))
  expect not is_allowed("chief", db => db.corrections.put(("open", 1), [
    Correction { ..corrected_by("chief"), at },
  ]))
}

test "only a chief can add without limit to what's never removed" {
  is_full = each(false, true)
  room = if is_full { 0 } else { 1 }
  var before = sample_state()
  for number in 4..=5_000 - room {
    before.readings.insert(("open", number), reading_by("ann", "day"))
  }

  history = List.filled(6 - room, set_aside_by("ann"))
  before.decisions.insert(("open", 1), history)

  table_number = each(0..2)
  expect is_full != is_allowed_in(before, "ann", db => match table_number {
    0 => db.readings.put(("open", 5_001 - room), reading_by("ann", "day"))
    else => db.decisions.put(("open", 1), history + [set_aside_by("ann")])
  })

  expect is_allowed_in(
    before,
    "chief",
    db => db.decisions.put(("open", 1), history + [set_aside_by("chief")]),
  )
}

// ## How rows agree with one another

test "a survey's known height is at one of its markers" {
  unlisted = Survey { ..unlocked_survey, known_marker_id: "c" }
  expect not is_allowed("chief", db => db.surveys.put("open", unlisted))
  expect not is_allowed("chief", db => db.markers.remove(("open", "bm")))
  expect not is_allowed("chief", db => db.surveys.remove("open"))
}

test "a reading is between two of its survey's markers" {
  expect not is_allowed("ann", db => db.readings.put(("open", 4), reading_by("ann", "day", "c")))
  marker_id = each("a", "b")
  expect not is_allowed("chief", db => db.markers.remove(("open", marker_id)))
}

test "a decision is about a reading that's on record" { expect not may_decide("chief", 4) }

test "a correction is about a reading that's on record" { expect not may_correct("chief", 4) }

test "a reading's crew stays on record" {
  expect not is_allowed("chief", db => db.crews.remove("day"))
  expect not is_allowed("chief", db => db.readings.put(("open", 4), reading_by("chief", "none")))
}
