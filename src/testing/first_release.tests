// A mine that's saved as the first release saved it, for the real server to start on.
import server/members
import server/password_reset
import server/private_rows { Private }
import server/rules
import server/saved_state
import server/scenarios { kill, start }
import server/store
import ../../share/measures { AllowedError, Difference, Height }
import ../../share/survey { MarkerName, SurveyName }
import ../roles { Role }
import ../rows { Crew, Decision, Marker, Note, UserName }
import ../state
import ./mines { both_ways }

// These two rows have gained a field since.
data Survey {
  name: SurveyName,
  known_marker_id: Text,
  known_height: Height,
  allowed_error: AllowedError,
  is_locked: Bool = false,
}

data Reading {
  from_id: Text,
  to_id: Text,
  difference: Difference,
  note: Note,
  reporter_id: Text,
  reported_at: Moment,
}

type FirstState {
  names: store.Table<Text, UserName> = store.Table(),
  crews: store.Table<Text, Crew> = store.Table(),
  memberships: store.Table<Text, Text> = store.Table(),
  surveys: store.Table<Text, Survey> = store.Table(),
  markers: store.Table<(Text, Text), Marker> = store.Table(),
  readings: store.Table<(Text, Int), Private<Reading>> = store.Table(),
  decisions: store.Table<(Text, Int), List<Decision>> = store.Table(),
}

FirstState is store.Tables

FirstState is saved_state.Stored {
  keeps_members = true
  keeps_jobs = true

  fn rules(_before: FirstState, _after: FirstState, edit _tx: saved_state.Tx) {}
}

const first_database = saved_state.Database<FirstState>.new()

// In the order that they joined. Ann, Bo and Cy are in a crew, and Mal never was. Di and Ed have
// been shut out, since she reported a reading and he set it aside. Gus has only been invited.
pub const first_accounts: List<Text> = ["mal", "chief", "ann", "bo", "cy", "di", "ed"]

const own_names: List<Text> = ["Mal", "Chief surveyor", "Ann", "Bo", "Cy", "Di", "Ed"]

// Everyone has a name of their own, but for this account, which is called Bo too.
pub fn names_with_second_bo(account: Str) -> List<Text> {
  List.filled_by(own_names.size, i => if first_accounts[i] == account {
    "Bo"
  } else {
    own_names[i]
  })
}

// A program that `play` installs. NAMES has a name for each of `first_accounts`, with commas
// between.
pub fn run(_program: Str) -> u8 {
  save_first_mine(Env.get("NAMES") else "") catch e { panic("{e}") }
  0
}

fn save_first_mine(called: Str) {
  with saved_state.Store = first_database.open(state.store_options) {
    password = members.hash_password("a-password", first_database)
    first_database.change(rules.no_caller(), (db, tx) => {
      var ids = Map<Text, Text>()
      for i, name in called.split(',').list() {
        id = copy members.add_account(
          edit tx,
          "{first_accounts[i]}@example.com",
          password,
          first_database,
        ).id
        db.names.insert(id, UserName.of(name) else panic("that's no name"))
        ids[first_accounts[i]] = id
      }

      members.set_role(
        edit tx,
        ids["chief"],
        Role.chief.rank(),
        members.allowed_by_app(),
        first_database,
      )
      gus = password_reset.invite(
        edit tx,
        "gus@example.com",
        members.allowed_by_app(),
        first_database,
      )
      db.names.insert(gus.id, "Gus")
      db.crews.insert("day", Crew { name: "Day shift" })
      for account in ["ann", "bo", "cy"] { db.memberships.insert(ids[account], "day") }
      add_surveys(edit db, reporter_id: ids["di"], decider_id: ids["ed"], at: tx.now)
      add_failed_survey(edit db, reporter_id: ids["di"])
      add_short_survey(edit db, reporter_id: ids["di"])
    })
  }
}

fn add_surveys(edit db: FirstState, reporter_id: Str, decider_id: Str, at: Moment) {
  for id in ["open", "locked"] {
    db.markers.insert((id, "bm"), Marker { name: "BM" })
    db.markers.insert((id, "a"), Marker { name: "A" })
    db.surveys.insert(id, Survey {
      name: "Ramp",
      known_marker_id: "bm",
      known_height: 0,
      allowed_error: 5,
      is_locked: id == "locked",
    })

    db.readings.insert((id, 1), Private("day", Reading {
      from_id: "bm",
      to_id: "a",
      difference: 7,
      note: "",
      reporter_id,
      reported_at: at,
    }))

    db.decisions.insert((id, 1), [
      Decision { ruling: :set_aside, reason: "Misread", by_id: decider_id, is_by_chief: false, at },
    ])
  }
}

// It was locked when all its heights but D's and E's were called Checked.
fn add_failed_survey(edit db: FirstState, reporter_id: Str) {
  marker_names: List<MarkerName> = ["BM", "A", "B", "C", "D", "E"]
  for name in marker_names { db.markers.insert(("failed", name), Marker { name }) }

  db.surveys.insert("failed", Survey {
    name: "Decline",
    known_marker_id: "BM",
    known_height: 100,
    allowed_error: 5,
    is_locked: true,
  })

  for i, (from_id, to_id, difference) in both_ways {
    reported_at = Moment.epoch()
    reading = Reading { from_id, to_id, difference, note: "", reporter_id, reported_at }
    db.readings.insert(("failed", i + 1), Private("day", reading))
  }
}

// Its one loop is out by 8 mm.
fn add_short_survey(edit db: FirstState, reporter_id: Str) {
  marker_names: List<MarkerName> = ["BM", "A"]
  for name in marker_names { db.markers.insert(("short", name), Marker { name }) }

  db.surveys.insert("short", Survey {
    name: "Crosscut",
    known_marker_id: "BM",
    known_height: 100,
    allowed_error: 3,
  })

  out = Reading {
    from_id: "BM",
    to_id: "A",
    difference: 1200,
    note: "",
    reporter_id,
    reported_at: Moment.epoch(),
  }

  back = Reading { ..out, from_id: "A", to_id: "BM", difference: -1208 }
  db.readings.insert(("short", 1), Private("day", out))
  db.readings.insert(("short", 2), Private("day", back))
}

// Restarts the server on that data. `called` has a name for each of `first_accounts`.
pub fn start_on_first_data(called: [Text] = own_names) {
  kill()
  expect scenarios.run_command("DATA=first NAMES='{called.join(",")}'", program: "first").exit_code
    == 0
  start(["DATA=first"])
}
