import test_tabs { css }
import server/scenarios { TestClient, wait }
import ./main { play }
import ./surveys
import ./testing/accounts { signed_in }
import ./testing/mines { marker, open_mine, start_survey }
import ./testing/screens { cells, open_marker }

with scenarios

fn marker_names(client: TestClient, survey_id: Str) -> Text {
  client.send(Server.surveys.get(survey_id)).markers.map(it => it.name).join(" ")
}

test "a chief lists markers, and a list with a repeated name adds none" {
  play(() => {
    chief = signed_in("chief")
    id = start_survey(chief, ["BM", " Z1 ", "A1"])
    expect chief.send(Server.markers.add(id, ["A2", "z1"])) fails e
      and e.message == "There's already a marker called Z1."
    expect chief.send(Server.markers.add(id, ["A2", each(" ", "x".repeat(25))])) fails e
      and e.message == "Give each marker a name of up to 24 characters."
    expect marker_names(chief, id) == "BM Z1 A1"
    expect marker_names(chief, start_survey(chief, ["Z1"])) == "Z1"
  })
}

test "a survey has up to 500 markers" {
  play(() => {
    chief = signed_in("chief")
    id = start_survey(chief, List.filled_by(500, i => "M{i}"))
    expect chief.send(Server.markers.add(id, ["One more"])) fails e
      and e.message == "A survey can have up to 500 markers."
  })
}

test "a marker can be renamed, and removed unless it has the known height" {
  play(() => {
    chief = signed_in("chief")
    id = start_survey(chief, ["BM", "A", "B"])
    as_it_was = marker(chief, id, "A")
    _ = chief.send(Server.markers.rename(id, as_it_was.id, Edit.of("A", "a")))
    expect chief.send(Server.markers.remove(id, Seen.of(as_it_was))) fails e
      and e.code == "changed_elsewhere"
    expect chief.send(Server.markers.remove(id, Seen.of(marker(chief, id, "BM")))) fails e
      and e.message == "BM has the known height, so it can't be removed."
    chief.send(Server.markers.remove(id, Seen.of(marker(chief, id, "B"))))
    expect marker_names(chief, id) == "BM a"
  })
}

test "a marker that has a reading can't be removed" {
  play(() => {
    mine = open_mine()
    mine.ann_reports("A", "B", 7)
    measured = marker(mine.chief, mine.id, each("A", "B"))
    expect mine.chief.send(Server.markers.remove(mine.id, Seen.of(measured))) fails e
      and e.message == "{measured.name} has readings on record, so it can't be removed."
  })
}

// ## Through the page

test "a chief adds, renames and removes markers" with test_tabs {
  play(() => {
    mine = open_mine(["BM"])
    tab = mine.chief.open_tab("/surveys/{mine.id}/markers")
    tab.type("New markers", "Ramp 1, Rmap 2, Spare")
    tab.click("Add markers")
    expect cells(tab, 1) == ["BM", "Ramp 1", "Rmap 2", "Spare"]

    tab.click("Change Rmap 2")
    tab.click("Rename")
    tab.type("Name", "ramp 1")
    tab.click("Save")
    expect tab.is_visible("There's already a marker called Ramp 1.")
    tab.type("Name", "Ramp 2")
    tab.click("Save")
    tab.click("Change Spare")
    tab.click("Remove")
    expect cells(tab, 1) == ["BM", "Ramp 1", "Ramp 2"]
  })
}

test "an open panel says that its marker has been removed, and the drawing stays" with test_tabs {
  play(() => {
    mine = open_mine(["BM", "A", "B"])
    mine.ann_reports("BM", "A", 1200)
    tab = open_marker(mine.ann, mine, "B")
    mine.chief.send(Server.markers.remove(mine.id, Seen.of(marker(mine.chief, mine.id, "B"))))
    wait(15s)
    expect tab.is_visible("This marker isn't on the survey's list. It may have been removed.")
    expect tab.texts(css(".drawing .name")) == ["BM", "A"]
  })
}
