import test_tabs { css }
import server/scenarios { anonymous, checkpoint }
import ./main { play }
import ./people
import ./reset
import ./testing/accounts { as_seen, crew_named, id_of, joined, mailed_code, signed_in, surveyor }

with scenarios

test "a chief forms and renames crews, and no two have the same name" {
  play(() => {
    chief = signed_in("chief")
    (day, _) = (crew_named(chief, "Days"), crew_named(chief, " Night shift "))
    _ = chief.send(Server.crews.rename(day, Edit.of("Days", "Day shift")))
    expect chief.send(Server.crews.add("day SHIFT")) fails e
      and e.message == "There's already a crew called Day shift."
    expect chief.send(Server.crews.rename(day, Edit.of("Day shift", "night shift"))) fails e
      and e.message == "There's already a crew called Night shift."
    expect chief.send(Server.crews.list()).map(crew => crew.name) == ["Day shift", "Night shift"]
  })
}

test "nobody else forms a crew, or chooses their own" {
  play(() => {
    chief = signed_in("chief")
    (ann, night) = (surveyor(chief, "ann", "Day shift"), crew_named(chief, "Night shift"))
    expect ann.send(Server.crews.add("Ann's crew")) fails e
      and e.message == "Only a chief surveyor can form a crew."
    expect ann.send(Server.crews.assign(as_seen(chief, "ann"), night)) fails e
      and e.message == "Only a chief surveyor can say who is in a crew."
  })
}

test "a surveyor is let in for as long as they're in a crew" {
  play(() => {
    chief = signed_in("chief")
    ann = surveyor(chief, "ann", "Day shift")
    expect ann.send(Server.account.me()).is_let_in
    expect ann.send(Server.account.me()).crew == "Day shift"
    chief.send(Server.crews.assign(as_seen(chief, "ann"), none))
    expect not ann.send(Server.account.me()).is_let_in
  })
}

test "only an empty crew is disbanded, and then nobody can be put in it" {
  play(() => {
    chief = signed_in("chief")
    _ = surveyor(chief, "ann", "Day shift")
    (day, ann) = (crew_named(chief, "Day shift"), as_seen(chief, "ann"))
    expect chief.send(Server.crews.disband(day)) fails e
      and e.message == "Move everyone out of Day shift before you disband it."
    chief.send(Server.crews.assign(ann, none))
    chief.send(Server.crews.disband(day))
    expect chief.send(Server.crews.list()).is_empty()
    expect chief.send(Server.crews.assign(ann, day)) fails e
      and e.message == "Day shift has been disbanded."
  })
}

test "someone who is invited into a crew is let in at once" {
  play(() => {
    (chief, since) = (signed_in("chief"), checkpoint())
    chief.send(Server.people.invite("cy", "cy@example.com", :surveyor, crew_named(chief, "Days")))
    anonymous().send(Server.reset.set_password(mailed_code("cy", since), "a-password"))
    expect signed_in("cy").send(Server.account.me()).crew == "Days"
  })
}

test "an invitation that's withdrawn leaves nobody in its crew" {
  play(() => {
    chief = signed_in("chief")
    chief.send(Server.people.invite("cy", "cy@example.com", :surveyor, crew_named(chief, "Days")))
    chief.send(Server.people.withdraw(id_of(chief, "cy")))
    expect chief.send(Server.crews.list())[0].members.is_empty()
  })
}

// ## Through the page

test "a chief forms a crew, puts a newcomer in it, and renames it" with test_tabs {
  play(() => {
    ann = joined("ann")
    tab = signed_in("chief").open_tab("/people")
    expect tab.texts(css(".alert")) == ["Waiting to be put in a crew: ann."]
    tab.type("New crew", "Days")
    tab.click("Form crew")
    tab.click("Crew of ann")
    tab.click(css("[role=option]", text: "Days"))
    expect tab.texts(css(".crew p")) == ["ann"] and tab.count(css(".alert")) == 0

    tab.click("Change Days")
    tab.click("Rename")
    tab.type(css("dialog input"), "Day shift")
    tab.click("Save")
    expect ann.send(Server.account.me()).crew == "Day shift"

    tab.click("Change Day shift")
    tab.click("Disband")
    tab.click(css("dialog button", text: "Disband"))
    expect tab.has_text(css("body"), "Move everyone out of Day shift before you disband it.")
  })
}

test "a surveyor isn't offered the crews, and is told why if they go there" with test_tabs {
  play(() => {
    tab = surveyor(signed_in("chief"), "ann", "Day shift").open_tab("/")
    expect tab.texts(css("header nav a")) == ["Surveys"]
    tab.visit("/people")
    expect tab.is_visible("Only a chief surveyor can list the crews.")
  })
}
