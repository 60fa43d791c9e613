import test_tabs { css }
import server/scenarios { TestClient, becomes_true }
import ./crews
import ./example
import ./main { play }
import ./testing/accounts { as_seen, crew_named, joined, signed_in, surveyor }
import ./testing/mines { locking, marker, mine_with_two_loops, setting_up, start_survey }
import ./testing/samples { chars_with }

with scenarios

fn marker_names(client: TestClient, survey_id: Str) -> Text {
  client.send(Server.surveys.get(survey_id)).markers.map(it => it.name).join(" ")
}

test "a chief lists markers, and a list with a repeated name adds none" {
  play(() => {
    chief = signed_in("chief")
    id = start_survey(chief, ["BM", " Z1 ", "A1"])
    expect chief.send(Server.markers.add(id, ["A2", "z1"])) fails e
      and e.message == "There's already a marker called Z1."
    expect chief.send(Server.markers.add(id, ["A2", each(" ", "x".repeat(25))])) fails e
      and e.message == "Give each marker a name of up to 24 characters."
    expect marker_names(chief, id) == "BM Z1 A1"
    expect marker_names(chief, start_survey(chief, ["Z1"])) == "Z1"
  })
}

test "markers' names are compared ignoring case in any alphabet" {
  play(() => {
    chief = signed_in("chief")
    (first, second) = each(("Ö1", "ö1"), ("ö1", "Ö1"))
    expect chief.send(Server.markers.add(start_survey(chief, [first]), [second])) fails e
      and e.message == "There's already a marker called {first}."
  })
}

test "a marker or a crew can't be added again with a space doubled, which a screen doesn't show" {
  play(() => {
    chief = signed_in("chief")
    (id, _) = (start_survey(chief, ["Ramp 1"]), crew_named(chief, "Day shift"))
    expect chief.send(Server.markers.add(id, ["Ramp  1"])) fails e
      and e.message == "There's already a marker called Ramp 1."
    expect chief.send(Server.crews.add("Day  shift")) fails e
      and e.message == "There's already a crew called Day shift."
  })
}

test "no kind of space, and nothing invisible, makes a marker's or a crew's name a new one" {
  play(() => {
    chief = signed_in("chief")
    (id, crew_id) = (start_survey(chief, ["A 1", "A1", "B"]), crew_named(chief, "B"))
    (marker_id, _) = (marker(chief, id, "B").id, crew_named(chief, "A 1"))

    // This leaves out the invisible characters of Unicode's last planes, which are thousands.
    invisible = chars_with("Default_Ignorable_Code_Point").filter(char => char <= '\u{ffff}')
    twins = chars_with("White_Space").map(space => "A{space}1")
      + (invisible + chars_with("White_Space")).flat_map(char => ["A {char}1", "A 1{char}"])
    for twin in twins {
      (marker_name, crew_name) = (MarkerName.of(twin) else never, rows.CrewName.of(twin) else never)
      replies = [
        chief.post_call(Server.markers.add(id, [twin])),
        chief.post_call(Server.markers.rename(id, marker_id, Edit.of("B", marker_name))),
        chief.post_call(Server.crews.add(crew_name)),
        chief.post_call(Server.crews.rename(crew_id, Edit.of("B", crew_name))),
      ]

      expect replies.all(reply => reply.contains("called A 1."))
    }
  })
}

test "a survey has up to 500 markers" {
  play(() => {
    chief = signed_in("chief")
    id = start_survey(chief, List.filled_by(500, i => "M{i}"))
    expect chief.send(Server.markers.add(id, ["One more"])) fails e
      and e.message == "A survey can have up to 500 markers."
  })
}

test "a marker can be renamed, and removed unless it has the known height" {
  play(() => {
    chief = signed_in("chief")
    id = start_survey(chief, ["BM", "A", "B"])
    as_it_was = marker(chief, id, "A")
    _ = chief.send(Server.markers.rename(id, as_it_was.id, Edit.of("A", "a")))
    expect chief.send(Server.markers.remove(id, Seen.of(as_it_was))) fails e
      and e.code == "changed_elsewhere"
    expect chief.send(Server.markers.remove(id, Seen.of(marker(chief, id, "BM")))) fails e
      and e.message == "BM has the known height, so it can't be removed."
    chief.send(Server.markers.remove(id, Seen.of(marker(chief, id, "B"))))
    expect marker_names(chief, id) == "BM a"
  })
}

test "the known height moves only to one of the survey's own markers" {
  play(() => {
    chief = signed_in("chief")
    (id, other_id) = (start_survey(chief, ["BM", "A"]), start_survey(chief, ["X"]))
    elsewhere = marker(chief, other_id, "X").id
    expect chief.send(setting_up(chief, id, setup => { setup.known_marker_id = elsewhere })) fails e
      and e.message.starts_with("That marker isn't on this survey's list.")

    first = chief.send(Server.surveys.get(id)).setup
    moved = Setup { ..first, known_marker_id: marker(chief, id, "A").id, known_height: -12.345 }
    _ = chief.send(setting_up(chief, id, setup => { setup = moved }))
    expect chief.send(Server.surveys.get(id)).setup == moved
  })
}

test "a surveyor sees a survey's setup, but can't change any of it" {
  play(() => {
    chief = signed_in("chief")
    (ann, id) = (surveyor(chief, "ann", "Day shift"), start_survey(chief, ["BM", "A"]))
    (survey, spare) = (ann.send(Server.surveys.get(id)), marker(ann, id, "A"))
    replies = [
      ann.post_call(setting_up(ann, id, setup => { setup.allowed_error = 500 })),
      ann.post_call(setting_up(ann, id, setup => { setup.rate = 12 })),
      ann.post_call(locking(ann, id)),
      ann.post_call(Server.surveys.unlock(id)),
      ann.post_call(Server.markers.add(id, ["B"])),
      ann.post_call(Server.markers.rename(id, spare.id, Edit.of("A", "B"))),
      ann.post_call(Server.markers.remove(id, Seen.of(spare))),
    ]

    expect replies.all(reply => reply.contains("Only a chief surveyor can"))
    expect not survey.may_set_up and ann.send(Server.surveys.get(id)) == survey
  })
}

test "a locked survey's setup can't change until it's unlocked" {
  play(() => {
    chief = signed_in("chief")
    id = start_survey(chief, ["BM"])
    chief.send(locking(chief, id))
    expect chief.send(Server.markers.add(id, ["A"])) fails e
      and e.message == "North ramp is locked. A chief surveyor can unlock it."
    chief.send(Server.surveys.unlock(id))
    chief.send(Server.markers.add(id, ["A"]))
  })
}

// ## Through the page

test "a chief starts a survey, and is told of a height that's finer than a millimeter"
    with test_tabs {
  play(() => {
    chief = signed_in("chief")
    tab = chief.open_tab("/")
    expect tab.is_visible("No surveys yet")
    tab.click("New survey")
    tab.type("Name", "North ramp")
    tab.type("Known marker", "BM 1")
    tab.type("Known height (m)", "-12.3456")
    tab.type("Allowed error (mm)", "6")
    tab.click("Start survey")
    expect tab.count(css(".field-error")) == 1
    tab.type("Known height (m)", "-12.34")
    tab.click("Start survey")

    saved = chief.send(Server.surveys.get(chief.send(Server.surveys.list())[0].id))
    expect saved.setup.known_height.units == -12_340 and saved.setup.allowed_error == 6
    expect tab.address() == "/surveys/{saved.id}/markers"
  })
}

test "a newcomer sees each survey's figures as soon as they're put in a crew" with test_tabs {
  play(() => {
    chief = signed_in("chief")
    _ = chief.send(Server.example.load())
    chief.send(locking(chief, start_survey(chief, ["BM", "A"])))
    tab = joined("ann").open_tab("/")
    expect tab.is_visible("You're not in a crew yet")

    chief.send(Server.crews.assign(as_seen(chief, "ann"), crew_named(chief, "Day shift")))
    expect becomes_true(15s, () => tab.count(css(".survey-card")) == 2)
    expect tab.texts(css(".status")) == ["2 of 5 loops fail", "No loops to check yet"]
    expect tab.texts(css("dd")) == ["14 of 17", "13 of 19", "4", "1 of 2", "0 of 0", "0"]
    for (position, count) in [(1, 13), (2, 4), (3, 2)] {
      part = css("[aria-label^='Example'] .shares span:nth-child({position})")
      expect (tab.attribute(part, "style") else "").contains("flex-grow: {count}")
    }

    expect tab.texts(css(".locked-surveys h3")) == ["North ramp"]
    expect not tab.is_visible("New survey")
  })
}

test "a chief sees what an allowed error would do, and moves the known height" with test_tabs {
  play(() => {
    tab = signed_in("chief").open_tab("/")
    tab.click("Load the example")
    tab.click("Setup")
    tab.type("Rate (mm per √km)", "")
    tab.type("Allowed error (mm)", "88")
    expect tab.is_visible("All 5 loops close at 88 mm.")
    tab.type("Allowed error (mm)", "2")
    expect tab.is_visible("3 of 5 loops fail at 2 mm.")
    tab.type(css("select"), "North 2")
    tab.type("Known height (m)", "50")
    tab.click("Save setup")

    tab.click("Overview")
    expect tab.texts(css(".verdict h2")) == ["3 of 5 loops fail"]
    expect tab.texts(css(".drawing .marker:not(.no_height) text"))
      == ["North 1", "49.816", "North 2", "50.000"]
  })
}

test "a chief starts a survey with a rate, and its heading gives the rule" with test_tabs {
  play(() => {
    tab = signed_in("chief").open_tab("/")
    tab.click("New survey")
    tab.type("Name", "North ramp")
    tab.type("Known marker", "BM")
    tab.type("Known height (m)", "100")
    tab.type("Allowed error (mm)", "3")
    tab.type("Rate (mm per √km)", each("0", "2.5", "1,001"))
    tab.click("Start survey")
    expect tab.count(css(".field-error")) == 1
    tab.type("Rate (mm per √km)", "1000")
    tab.click("Start survey")
    expect tab.texts(css("hgroup p")) == [
      "BM is fixed at 100.000 m. A loop may be out by 1,000 mm × √(length in km), or 3 mm if that's more.",
    ]
  })
}

test "a chief sees what a rate would do, and then changes it and clears it" with test_tabs {
  play(() => {
    mine = mine_with_two_loops()
    tab = mine.chief.open_tab("/surveys/{mine.id}/setup")
    expect tab.value("Rate (mm per √km)") == "12"
    for (typed, forecast) in [
      ("22", "1 of 2 loops fails at 22 mm × √(length in km), or 3 mm if that's more."),
      ("23", "Both loops close at 23 mm × √(length in km), or 3 mm if that's more."),
      ("", "2 of 2 loops fail at 3 mm."),
    ] {
      tab.type("Rate (mm per √km)", typed)
      expect tab.texts(css(".forecast")) == [forecast]
      tab.click("Save setup")
      expect mine.ann.send(Server.surveys.get(mine.id)).setup.rate == typed.to_int()
    }

    expect tab.texts(css("hgroup p")) == ["BM is fixed at 100.000 m. A loop may be out by 3 mm."]
  })
}

test "a rate that isn't a whole number from 1 to 1,000 has no forecast, and isn't saved"
    with test_tabs {
  play(() => {
    mine = mine_with_two_loops()
    tab = mine.chief.open_tab("/surveys/{mine.id}/setup")
    tab.type("Rate (mm per √km)", each("0", "2.5", "1,001"))
    expect tab.count(css(".forecast")) == 0
    tab.click("Save setup")
    expect tab.count(css(".field-error")) == 1
    expect mine.ann.send(Server.surveys.get(mine.id)).setup.rate == 12
  })
}

test "a change to the setup doesn't undo one from another device" with test_tabs {
  play(() => {
    chief = signed_in("chief")
    id = start_survey(chief, ["BM"])
    address = "/surveys/{id}/setup"
    (office, phone) = (chief.open_tab(address), chief.open_tab(address, browser: "phone"))
    office.type("Allowed error (mm)", "3")
    phone.type("Known height (m)", "7")
    office.click("Save setup")
    phone.click("Save setup")
    expect chief.send(Server.surveys.get(id)).setup.known_height == 100
    phone.click("Save setup")
    saved = chief.send(Server.surveys.get(id)).setup
    expect saved.allowed_error == 3 and saved.known_height == 7
  })
}

test "a chief locks a survey and unlocks it, and a surveyor has no setup" with test_tabs {
  play(() => {
    chief = signed_in("chief")
    address = "/surveys/{start_survey(chief, ["BM"])}/setup"
    (office, field) = (chief.open_tab(address), surveyor(chief, "ann", "Days").open_tab(address))
    expect field.texts(css(".sections a")) == ["Overview", "Loops", "Readings", "Markers"]
    expect field.is_visible("Only a chief surveyor can change a survey's setup.")

    office.click("Lock survey")
    office.click("Lock it")
    expect becomes_true(15s, () => not field.is_visible("Report a reading"))
    office.click("Unlock survey")
    expect becomes_true(15s, () => field.is_visible("Report a reading"))
  })
}
