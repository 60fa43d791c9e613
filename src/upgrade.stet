// What a start does for data that an earlier release saved.
import server/rules
import ./locks
import ./names
import ./state { database }

pub fn fill_newer_tables() {
  database.change(rules.no_caller(), (db, _) => locks.keep_missing_names(edit db))
  database.change(rules.no_caller(), (db, _) => names.hold_earlier_names(edit db))
}
