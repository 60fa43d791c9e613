// What a start does for data that an earlier release saved.
import server/rules
import ./access
import ./locked_names
import ./names
import ./state { database }

pub fn fill_newer_tables() {
  database.change(rules.no_caller(), (db, _) => locked_names.keep_missing_names(edit db))
  let_in = database.members()
    .list().items
    .filter(member => access.is_let_in(database.state(), member.id, member.role))
    .map(member => member.id)
  database.change(rules.no_caller(), (db, _) => names.hold_earlier_names(edit db, Set.of(let_in)))
}
