// These tests break each rule on purpose. The mutations never do, so nothing else would notice if
// one were weakened.

fn sample_state() -> State {
  var sample = State {}
  for crew_id in ["day", "night"] { sample.crews.insert(crew_id, Crew { name: "A crew" }) }
  for (user_id, crew_id) in [("ann", "day"), ("al", "day"), ("bo", "night")] {
    sample.memberships.insert(user_id, crew_id)
  }

  sample
}

// Returns whether the rules let `user_id` make this edit. Only "chief" is a chief.
fn is_allowed(user_id: Str, make_edit: fn(edit State)) -> Bool {
  before = sample_state()
  role: Role = if user_id == "chief" { :chief } else { :surveyor }
  var after = copy before, tx = saved_state.fake_tx(user_id, Moment.epoch(), role.rank())
  make_edit(edit after)
  saved_state.run_rules(before, after, edit tx)
  tx.broken_rule is none
}

fn is_only_for_chief(make_edit: fn(edit State)) -> Bool {
  is_allowed("chief", make_edit) and not is_allowed("ann", make_edit)
}

test "only a chief can set someone else's name" {
  expect is_allowed("ann", db => db.names.put("ann", "Ann"))
  expect is_only_for_chief(db => db.names.put("bo", "Bo"))
}

test "only a chief can form a crew, or say who is in it" {
  crew_id = each("day", "new")
  expect is_only_for_chief(db => db.crews.put(crew_id, Crew { name: "Shaft crew" }))
  user_id = each("ann", "bo", "newcomer")
  expect is_only_for_chief(db => db.memberships.put(user_id, "shaft"))
  expect is_only_for_chief(db => db.memberships.remove("bo"))
}
