// What a start does for data that an earlier release saved.
import server/rules
import ./access
import ./locked_names
import ./names
import ./state { database, State }

pub fn fill_newer_tables() {
  database.change(rules.no_caller(), (db, _) => keep_missing_names(edit db))
  let_in = database.members()
    .list().items
    .filter(member => access.is_let_in(database.state(), member.id, member.role))
    .map(member => member.id)
  database.change(rules.no_caller(), (db, _) => hold_earlier_names(edit db, Set.of(let_in)))
}

// The first release locked surveys without keeping any names. Those get today's.
fn keep_missing_names(edit db: State) {
  today = locked_names.as_of_now(db)
  for id in db.surveys.all().keys() {
    invariant every key: Text {
      db.locked_names.row(key) == (old db).locked_names.row(key)
        or ((old db).locked_names.row(key) is none and db.locked_names.row(key) == today)
    }

    if db.surveys.get(id)?.is_locked == true and not db.locked_names.has(id) {
      db.locked_names.insert(id, today)
    }
  }
}

// The first release had no holders. Its newcomers get none now. If several others had one name, it
// goes to the oldest account, and the rest have to be given another before they report or decide.
fn hold_earlier_names(edit db: State, let_in: Set<Text>) {
  for (user_id, name) in db.names.all().to_list() {
    if not let_in.has(user_id) and not db.is_on_record(user_id) { continue }
    match db.name_holders.get(names.person_key(name)) {
      none => db.name_holders.insert(names.person_key(name), user_id)
      some(holder) => if holder != user_id { db.name_sharers.put(user_id, ()) }
    }
  }
}
