import test_tabs { css }
import server/scenarios { becomes_true }
import ./crews
import ./example
import ./main { play }
import ./testing/accounts { as_seen, crew_named, joined, signed_in, surveyor }
import ./testing/mines { locking, marker, mine_with_two_loops, setting_up, start_survey }

with scenarios

test "the known height moves only to one of the survey's own markers" {
  play(() => {
    chief = signed_in("chief")
    (id, other_id) = (start_survey(chief, ["BM", "A"]), start_survey(chief, ["X"]))
    elsewhere = marker(chief, other_id, "X").id
    expect chief.send(setting_up(chief, id, setup => { setup.known_marker_id = elsewhere })) fails e
      and e.message.starts_with("That marker isn't on this survey's list.")

    first = chief.send(Server.surveys.get(id)).setup
    moved = Setup { ..first, known_marker_id: marker(chief, id, "A").id, known_height: -12.345 }
    _ = chief.send(setting_up(chief, id, setup => { setup = moved }))
    expect chief.send(Server.surveys.get(id)).setup == moved
  })
}

test "a surveyor sees a survey's setup, but can't change any of it" {
  play(() => {
    chief = signed_in("chief")
    (ann, id) = (surveyor(chief, "ann", "Day shift"), start_survey(chief, ["BM", "A"]))
    (survey, spare) = (ann.send(Server.surveys.get(id)), marker(ann, id, "A"))
    replies = [
      ann.post_call(setting_up(ann, id, setup => { setup.allowed_error = 500 })),
      ann.post_call(setting_up(ann, id, setup => { setup.rate = 12 })),
      ann.post_call(locking(ann, id)),
      ann.post_call(Server.surveys.unlock(id)),
      ann.post_call(Server.markers.add(id, ["B"])),
      ann.post_call(Server.markers.rename(id, spare.id, Edit.of("A", "B"))),
      ann.post_call(Server.markers.remove(id, Seen.of(spare))),
    ]

    expect replies.all(reply => reply.contains("Only a chief surveyor can"))
    expect not survey.may_set_up and ann.send(Server.surveys.get(id)) == survey
  })
}

// ## Through the page

test "a chief starts a survey, and is told of a height that's finer than a millimeter"
    with test_tabs {
  play(() => {
    chief = signed_in("chief")
    tab = chief.open_tab("/")
    expect tab.is_visible("No surveys yet")
    tab.click("New survey")
    tab.type("Name", "North ramp")
    tab.type("Known marker", "BM 1")
    tab.type("Known height (m)", "-12.3456")
    tab.type("Allowed error (mm)", "6")
    tab.click("Start survey")
    expect tab.count(css(".field-error")) == 1
    tab.type("Known height (m)", "-12.34")
    tab.click("Start survey")

    saved = chief.send(Server.surveys.get(chief.send(Server.surveys.list())[0].id))
    expect saved.setup.known_height.units == -12_340 and saved.setup.allowed_error == 6
    expect tab.address() == "/surveys/{saved.id}/markers"
  })
}

test "a newcomer sees each survey's figures as soon as they're put in a crew" with test_tabs {
  play(() => {
    chief = signed_in("chief")
    _ = chief.send(Server.example.load())
    chief.send(locking(chief, start_survey(chief, ["BM", "A"])))
    tab = joined("ann").open_tab("/")
    expect tab.is_visible("You're not in a crew yet")

    chief.send(Server.crews.assign(as_seen(chief, "ann"), crew_named(chief, "Day shift")))
    expect becomes_true(15s, () => tab.count(css(".survey-card")) == 2)
    expect tab.texts(css(".status")) == ["2 of 5 loops fail", "No loops to check yet"]
    expect tab.texts(css("dd")) == ["14 of 17", "13 of 19", "4", "1 of 2", "0 of 0", "0"]
    for (position, count) in [(1, 13), (2, 4), (3, 2)] {
      part = css("[aria-label^='Example'] .shares span:nth-child({position})")
      expect (tab.attribute(part, "style") else "").contains("flex-grow: {count}")
    }

    expect tab.texts(css(".locked-surveys h3")) == ["North ramp"]
    expect not tab.is_visible("New survey")
  })
}

test "a chief sees what an allowed error would do, and moves the known height" with test_tabs {
  play(() => {
    tab = signed_in("chief").open_tab("/")
    tab.click("Load the example")
    tab.click("Setup")
    tab.type("Rate (mm per √km)", "")
    tab.type("Allowed error (mm)", "88")
    expect tab.is_visible("All 5 loops close at 88 mm.")
    tab.type("Allowed error (mm)", "2")
    expect tab.is_visible("3 of 5 loops fail at 2 mm.")
    tab.type(css("select"), "North 2")
    tab.type("Known height (m)", "50")
    tab.click("Save setup")

    tab.click("Overview")
    expect tab.texts(css(".verdict h2")) == ["3 of 5 loops fail"]
    expect tab.texts(css(".drawing .marker:not(.no_height) text"))
      == ["North 1", "49.816", "North 2", "50.000"]
  })
}

test "a chief starts a survey with a rate, and its heading gives the rule" with test_tabs {
  play(() => {
    tab = signed_in("chief").open_tab("/")
    tab.click("New survey")
    tab.type("Name", "North ramp")
    tab.type("Known marker", "BM")
    tab.type("Known height (m)", "100")
    tab.type("Allowed error (mm)", "3")
    tab.type("Rate (mm per √km)", each("0", "2.5", "1,001"))
    tab.click("Start survey")
    expect tab.count(css(".field-error")) == 1
    tab.type("Rate (mm per √km)", "1000")
    tab.click("Start survey")
    expect tab.texts(css("hgroup p")) == [
      "BM is fixed at 100.000 m. A loop may be out by 1,000 mm × √(length in km), or 3 mm if that's more.",
    ]
  })
}

test "a chief sees what a rate would do, and then changes it and clears it" with test_tabs {
  play(() => {
    mine = mine_with_two_loops()
    tab = mine.chief.open_tab("/surveys/{mine.id}/setup")
    expect tab.value("Rate (mm per √km)") == "12"
    for (typed, forecast) in [
      ("22", "1 of 2 loops fails at 22 mm × √(length in km), or 3 mm if that's more."),
      ("23", "Both loops close at 23 mm × √(length in km), or 3 mm if that's more."),
      ("", "2 of 2 loops fail at 3 mm."),
    ] {
      tab.type("Rate (mm per √km)", typed)
      expect tab.texts(css(".forecast")) == [forecast]
      tab.click("Save setup")
      expect mine.ann.send(Server.surveys.get(mine.id)).setup.rate == typed.to_int()
    }

    expect tab.texts(css("hgroup p")) == ["BM is fixed at 100.000 m. A loop may be out by 3 mm."]
  })
}

test "a rate that isn't a whole number from 1 to 1,000 has no forecast, and isn't saved"
    with test_tabs {
  play(() => {
    mine = mine_with_two_loops()
    tab = mine.chief.open_tab("/surveys/{mine.id}/setup")
    tab.type("Rate (mm per √km)", each("0", "2.5", "1,001"))
    expect tab.count(css(".forecast")) == 0
    tab.click("Save setup")
    expect tab.count(css(".field-error")) == 1
    expect mine.ann.send(Server.surveys.get(mine.id)).setup.rate == 12
  })
}

test "a change to the setup doesn't undo one from another device" with test_tabs {
  play(() => {
    chief = signed_in("chief")
    id = start_survey(chief, ["BM"])
    address = "/surveys/{id}/setup"
    (office, phone) = (chief.open_tab(address), chief.open_tab(address, browser: "phone"))
    office.type("Allowed error (mm)", "3")
    phone.type("Known height (m)", "7")
    office.click("Save setup")
    phone.click("Save setup")
    expect chief.send(Server.surveys.get(id)).setup.known_height == 100
    phone.click("Save setup")
    saved = chief.send(Server.surveys.get(id)).setup
    expect saved.allowed_error == 3 and saved.known_height == 7
  })
}
