// Locking a survey, and what that keeps as it was.
import calls { Edit }
import tasks
import test_tabs { css }
import server/scenarios { becomes_true, kill, start, wait }
import ../share/measures { Difference }
import ./crews
import ./main { play }
import ./markers
import ./readings
import ./surveys
import ./testing/accounts { crew_named, renaming, signed_in, surveyor }
import ./testing/mines {
  Mine, correcting, deciding, downloaded, locking, marker, names_on_record, open_mine, start_survey,
}

with scenarios

test "a locked survey's setup can't change until it's unlocked" {
  play(() => {
    chief = signed_in("chief")
    id = start_survey(chief, ["BM"])
    chief.send(locking(chief, id))
    expect chief.send(Server.markers.add(id, ["A"])) fails e
      and e.message == "North ramp is locked. A chief surveyor can unlock it."
    chief.send(Server.surveys.unlock(id))
    chief.send(Server.markers.add(id, ["A"]))
  })
}

test "no renaming changes a locked survey, until it's unlocked" {
  play(() => {
    mine = open_mine()
    mine.ann_reports("BM", "A", 1200)
    mine.ann.send(deciding(mine, 1, :set_aside))
    mine.chief.send(locking(mine.chief, mine.id))
    (shown, file) = (mine.bo.send(Server.surveys.get(mine.id)), downloaded(mine, "readings"))

    mine.rename("ann", "Ann Okafor")
    day = crew_named(mine.chief, "Day shift")
    _ = mine.chief.send(Server.crews.rename(day, Edit.of("Day shift", "Shaft crew")))
    mine.chief.send(locking(mine.chief, mine.id))  // as from a second device
    kill()
    start([])
    expect mine.bo.send(Server.surveys.get(mine.id)) == shown
    expect downloaded(mine, "readings") == file
    expect names_on_record(mine) == ["Day shift", "ann", "ann"]

    for call in [Server.surveys.unlock(mine.id), locking(mine.chief, mine.id)] {
      mine.chief.send(call)
      expect names_on_record(mine) == ["Shaft crew", "Ann Okafor", "Ann Okafor"]
    }
  })
}

test "a reading that races a lock is either in the locked survey or refused" {
  play(() => {
    mine = open_mine()
    reporting = Server.readings.report(mine.id, mine.form("Day shift", "BM", "A", 1200))
    renaming_ann = renaming(mine.chief, "ann", "Ann Okafor")
    locking_empty = locking(mine.chief, mine.id)
    simulate(only: [], () => {
      seen = tasks.map_index(3, i => match i {
        0 => {
          reply = mine.chief.post_call(locking_empty)
          expect reply.status() == 200 or reply.contains("This survey has just changed.")
          expect mine.readings().size == if reply.status() == 200 { 0 } else { 1 }
          if reply.status() != 200 { mine.chief.send(locking(mine.chief, mine.id)) }
          mine.readings()
        }
        1 => {
          reply = mine.ann.post_call(reporting)
          expect reply.status() == 200 or reply.contains("North ramp is locked.")
          expect mine.readings().size == if reply.status() == 200 { 1 } else { 0 }
          []
        }
        else => {
          _ = mine.chief.send(renaming_ann)
          []
        }
      })

      expect mine.readings() == seen[0]
    })
  })
}

// ## Through the page

test "a chief locks a survey and unlocks it, and a surveyor has no setup" with test_tabs {
  play(() => {
    chief = signed_in("chief")
    address = "/surveys/{start_survey(chief, ["BM"])}/setup"
    (office, field) = (chief.open_tab(address), surveyor(chief, "ann", "Days").open_tab(address))
    expect field.texts(css(".sections a")) == ["Overview", "Loops", "Readings", "Markers"]
    expect field.is_visible("Only a chief surveyor can change a survey's setup.")

    office.click("Lock survey")
    office.click("Lock it")
    expect becomes_true(15s, () => not field.is_visible("Report a reading"))
    office.click("Unlock survey")
    expect becomes_true(15s, () => field.is_visible("Report a reading"))
  })
}

test "a chief who was told that the loops close doesn't lock a survey that has failed since"
    with test_tabs {
  play(() => {
    mine = open_mine()
    mine.ann_reports("BM", "A", 1200)
    mine.ann_reports("BM", "A", 1201)
    tab = mine.chief.open_tab("/surveys/{mine.id}/setup")
    tab.click("Lock survey")
    mine.bo_reports("BM", "A", 1700)
    wait(each(0s, 15s))
    expect tab.has_text(css("dialog"), "The only loop closes.")
    tab.click("Lock it")
    expect not mine.bo.send(Server.surveys.get(mine.id)).is_locked
    expect tab.has_text(css("body"), "This survey has just changed. Look again before you lock it.")

    wait(1s)
    tab.click("Lock survey")
    expect tab.has_text(css("dialog"), "1 of 2 loops fails.")
    tab.click("Lock it")
    expect mine.bo.send(Server.surveys.get(mine.id)).is_locked
  })
}

type Meanwhile =
  | reading
  | set_aside
  | put_back
  | both
  | known_height
  | known_marker
  | allowed_error
  | rate
  | distance
  | marker
  | other_survey
  | new_name

// Ann has three readings, and the last is set aside.
fn Meanwhile.happen(self, mine: Mine) {
  match self {
    :reading => mine.bo_reports("C", "D", 5)
    :set_aside => mine.ann.send(deciding(mine, 1, :set_aside))
    :put_back => mine.ann.send(deciding(mine, 3, :put_back))
    :both => for part in [Meanwhile.set_aside, Meanwhile.put_back] { part.happen(mine) }
    :known_height => mine.set_up(setup => { setup.known_height = 7 })
    :known_marker => {
      id = marker(mine.chief, mine.id, "A").id
      mine.set_up(setup => { setup.known_marker_id = id })
    }
    :allowed_error => mine.set_up(setup => { setup.allowed_error = 6 })
    :rate => mine.set_up(setup => { setup.rate = 12 })
    :distance => mine.chief.send(correcting(mine, each(1, 3), 80))
    :marker => mine.chief.send(Server.markers.add(mine.id, ["E"]))
    :other_survey => _ = start_survey(mine.chief, ["X", "Y"])
    :new_name => mine.rename("ann", "Ann Okafor")
  }

  mine.set_up(_ => {})  // Saving the setup as it is doesn't count as a change.
}

test "a lock goes through just if the sums have been given nothing new since the chief was asked"
    with test_tabs {
  play(() => {
    mine = open_mine()
    for difference in [1200, 1201, 1202] {
      mine.ann_reports("BM", "A", Difference.of(difference) else never)
    }

    mine.ann.send(deciding(mine, 3, :set_aside))
    tab = mine.chief.open_tab("/surveys/{mine.id}/setup")
    tab.click("Lock survey")
    meanwhile = Meanwhile.all[each(0..Meanwhile.all.size)]
    meanwhile.happen(mine)
    wait(each(0s, 15s))
    tab.click("Lock it")
    expect mine.bo.send(Server.surveys.get(mine.id)).is_locked
      == (meanwhile is :other_survey | :new_name)
  })
}
