import calls { Edit, ExportCall }
import tasks
import test_tabs { css }
import server/scenarios { TestClient, kill, start, wait }
import ./account
import ./crews
import ./main { play }
import ./people
import ./surveys
import ./testing/accounts {
  as_seen, ask_a_chief, crew_named, id_of, invited, is_taken, joined, rename_self, renaming,
  signed_in,
}
import ./testing/mines { Mine, deciding, locking, names_on_record, open_mine, start_survey }
import ./testing/samples { chars_with, sample_state }

with scenarios

// The o of the first two is Cyrillic. Then come one that's taken, one that's free and her own.
test "a surveyor who has been let in is refused any name alike, even after she's shut out" {
  play(() => {
    mine = open_mine()
    mine.ann_reports("BM", "A", 1200)
    if each(false, true) {
      mine.chief.send(Server.crews.assign(as_seen(mine.chief, "ann"), none))
    }

    wanted: List<UserName> = ["B\u{43e}", "Chief survey\u{43e}r", "Bo", "Ann Lee", "ann"]
    for name in wanted {
      expect rename_self(mine.ann, name) fails e
        and e.kind is :forbidden
        and e.message == ask_a_chief
    }

    expect mine.readings()[0].reporter == "ann"
  })
}

test "a surveyor can't be given another's name, or the chief's, however it's typed" {
  play(() => {
    mine = open_mine()
    mine.ann_reports("BM", "A", 1200)
    mine.ann.send(deciding(mine, 1, :set_aside))
    for name in [
      "bo",
      " BO ",
      "b\u{200b}o",
      "bo\u{3164}",
      "ｂｏ",
      "Bo.",
      "bo_",
      "Chief surveyor",
      "chief  surveyor",
    ] {
      expect mine.rename("ann", UserName.of(name) else never) fails e and is_taken(e)
    }

    for name in ["\u{202e}ob", "..."] {
      expect mine.rename("ann", UserName.of(name) else never) fails e
        and e.message == "Each person needs a name that others can read."
    }

    expect names_on_record(mine) == ["Day shift", "ann", "ann"]
  })
}

// A browser draws these as "Chief surveyor" and "bo".
test "a surveyor can't be given a name that's drawn in another order" {
  play(() => {
    name = each(Text("\u{2067}surveyor\u{200f} Chief\u{2069}"), "\u{202b}o\u{200f}b\u{202c}")
    expect open_mine().rename("ann", UserName.of(name) else never) fails e
      and e.message == "Each person needs a name that others can read."
  })
}

test "nobody is let in under, or changes to, a name with anything in it that reorders letters" {
  (start, end) = each(("", "cy"), ("c", "y"), ("cy", ""), ("a", "nn"))
  for mark in chars_with("Bidi_Control") {
    name = UserName.of("{start}{mark}{end}") else never
    var db = sample_state()
    set(edit db, "newcomer", name)
    expect hold(edit db, "newcomer") fails _
    expect set(edit db, "ann", name) fails _
  }
}

test "someone who already holds a name that would now be refused can be let in again" {
  var db = sample_state()
  db.names.put("ann", "\u{202a}ann\u{202c}")
  expect hold(edit db, "ann") succeeds
}

test "a name can be in any script, and as long as the form allows" {
  play(() => {
    mine = open_mine()
    name =
      UserName.of(each(Text("Ann"), "Bø", "李明", "שרה לוי", "\u{fdfa}".repeat(100))) else never
    mine.rename("ann", name)
    expect mine.ann.send(Server.account.me()).name == name
  })
}

test "an old name is kept for whoever had it" {
  play(() => {
    mine = open_mine()
    mine.rename("bo", "Bo Lind")
    expect mine.rename("ann", "bo") fails e and is_taken(e)
    mine.rename("bo", "bo")
    expect mine.rename("ann", "Bo Lind") fails e and is_taken(e)
  })
}

test "nobody gathers names without end, but they can go back to one" {
  play(() => {
    mine = open_mine()
    for number in 2..=20 { mine.rename("ann", UserName.of("Ann {number}") else never) }

    expect mine.rename("ann", "Ann 21") fails e
      and e.message == "Each person can have up to 20 names in all. Go back to an earlier one."
    expect mine.rename("ann", each("Ann", "Ann 7")) succeeds
  })
}

test "a newcomer may have any name, but isn't let in with someone else's" {
  play(() => {
    (mine, mal) = (open_mine(), joined("mal"))
    chief = mine.chief
    day = crew_named(chief, "Day shift")
    rename_self(mal, "cy")
    mine.rename("ann", "cy")
    expect chief.send(Server.crews.assign(as_seen(chief, "mal"), day)) fails e and is_taken(e)
    expect chief.send(Server.people.set_role(as_seen(chief, "mal"), :chief)) fails e and is_taken(e)
    expect chief.send(Server.people.invite("bo", "di@example.com", :surveyor, day)) fails e
      and is_taken(e)
    expect chief.send(Server.people.invite("bo", "di@example.com", :chief, none)) fails e
      and is_taken(e)
    expect not mal.send(Server.account.me()).is_let_in
      and chief.send(Server.people.list()).size == 4

    rename_self(mal, "Cy Moss")
    chief.send(Server.crews.assign(as_seen(chief, "mal"), day))
    expect mine.rename("bo", "Cy Moss") fails e and is_taken(e)
  })
}

// Each of the two calls that let in the newcomer Cy, as an up-to-date page would make it.
fn letting_in(chief: TestClient, is_as_chief: Bool) -> ExportCall<()> {
  seen = as_seen(chief, "cy")
  if is_as_chief { return Server.people.set_role(seen, :chief) }
  Server.crews.assign(seen, crew_named(chief, "Day shift"))
}

// The o is Cyrillic.
test "a request to let in a newcomer is refused until they have the name that was shown again" {
  play(() => {
    (chief, cy) = (open_mine().chief, joined("cy"))
    request = letting_in(chief, is_as_chief: each(false, true))
    rename_self(cy, "B\u{43e}")
    expect chief.send(request) fails e
      and e.message == "This person's name has just changed. Look again before you let them in."
    expect cy.send(Server.surveys.list()) fails e and e.kind is :forbidden

    rename_self(cy, "cy")
    chief.send(request)
    expect cy.send(Server.surveys.list()).size == 1
  })
}

test "if a newcomer changes name just as they're put in a crew, one of the two is refused" {
  play(() => {
    (chief, cy) = (signed_in("chief"), joined("cy"))
    request = letting_in(chief, is_as_chief: false)
    simulate(only: [], () => {
      statuses = tasks.map_index(2, i => match i {
        0 => chief.post_call(request).status()
        else => cy.post_call(Server.account.rename(Edit.of("cy", "B\u{43e}"))).status()
      })

      me = cy.send(Server.account.me())
      expect statuses == if me.is_let_in { [200, 403] } else { [400, 200] }
      expect me.name == if me.is_let_in { "cy" } else { "B\u{43e}" }
    })
  })
}

test "someone who has been shut out keeps the name that's on their readings" {
  play(() => {
    mine = open_mine()
    mine.chief.send(Server.crews.assign(as_seen(mine.chief, "ann"), none))
    expect rename_self(mine.ann, each("bo", "cy")) fails e and e.kind is :forbidden
    expect mine.rename("bo", "ann") fails e and is_taken(e)
  })
}

test "someone who has joined can't be withdrawn, which would take their name off the record" {
  play(() => {
    chief = signed_in("chief")
    _ = if each(true, false) { joined("cy") } else { invited("cy").0 }
    expect chief.send(Server.people.withdraw(id_of(chief, "cy"))) fails e and e.code == "in_use"
    expect signed_in("cy").send(Server.account.me()).name == "cy"
  })
}

test "an invitation that's withdrawn frees its name" {
  play(() => {
    chief = signed_in("chief")
    chief.send(Server.people.invite("Cy", "typo@example.com", :chief, none))
    chief.send(Server.people.withdraw(id_of(chief, "typo")))
    expect chief.send(Server.people.invite("Cy", "cy@example.com", :chief, none)) succeeds
  })
}

test "if two people are given a name at once, one gets it" {
  play(() => {
    mine = open_mine()
    clients = [copy mine.chief, invited("di", :chief).0]
    renames = [renaming(mine.chief, "ann", "Cy"), Server.account.rename(Edit.of("di", "cy"))]
    simulate(only: [], () => {
      replies = tasks.map_index(2, i => clients[i].post_call(renames[i]))
      expect replies.count(reply => reply.status() == 200) == 1
      expect replies.count(reply => reply.contains("needs a name of their own")) == 1
    })
  })
}

test "a chief renames a surveyor, and a locked survey only follows once it's unlocked" {
  play(() => {
    (open, second) = (open_mine(), invited("di", :chief).0)
    locked = Mine { ..open, id: start_survey(open.chief, ["BM", "A"]) }
    for mine in [open, locked] { mine.ann_reports("BM", "A", 1200) }
    open.chief.send(locking(open.chief, locked.id))
    stale = renaming(second, "ann", each("ann", "Ann Moss"))

    expect open.bo.send(renaming(open.chief, "ann", "Ann Lee")) fails e and e.kind is :forbidden
    expect open.rename("ann", "Bo") fails e and is_taken(e)
    open.rename("ann", "Ann Lee")
    expect second.send(stale) fails e and e.code == "changed_elsewhere"
    expect [open, locked].map(it => it.readings()[0].reporter) == ["Ann Lee", "ann"]

    open.chief.send(Server.surveys.unlock(locked.id))
    expect locked.readings()[0].reporter == "Ann Lee"
  })
}

test "a newcomer whom a chief renames is still a newcomer, and hasn't used the name up" {
  play(() => {
    (mine, mal) = (open_mine(), joined("mal"))
    mine.rename("mal", "Cy")
    expect mal.send(Server.account.me()).name == "Cy"
    expect mine.rename("ann", "Cy") succeeds and rename_self(mal, "bo") succeeds
  })
}

test "someone whose invitation was withdrawn can't be renamed" {
  play(() => {
    chief = signed_in("chief")
    chief.send(Server.people.invite("Cy", "cy@example.com", :surveyor, none))
    id = id_of(chief, "cy")
    chief.send(Server.people.withdraw(id))
    change = Edit.of(each(UserName("Cy"), no_name), "Di")
    expect chief.send(Server.people.rename(id, change)) fails e and e.kind is :not_found
  })
}

test "if two chiefs rename someone at once, one is refused" {
  play(() => {
    mine = open_mine()
    chiefs = [copy mine.chief, invited("di", :chief).0]
    wanted: List<UserName> = ["Ann Lee", "Ann Moss"]
    renames = wanted.map(name => renaming(mine.chief, "ann", name))
    simulate(only: [], () => {
      replies = tasks.map_index(2, i => chiefs[i].post_call(renames[i]))
      winner = replies.find_where(reply => reply.status() == 200) else panic("both were refused")
      expect replies[1 - winner].contains("changed_elsewhere")
      expect mine.ann.send(Server.account.me()).name == wanted[winner]
    })
  })
}

test "a chief renames anyone from the Crews screen, including themselves" with test_tabs {
  play(() => {
    tab = open_mine().chief.open_tab("/people")
    (name, offered) =
      each(("ann", "Rename, Make chief surveyor, Disable"), ("Chief surveyor", "Rename"))
    tab.click("Account of {name}")
    expect tab.texts(css("[role=menuitem]")).join(", ") == offered
    tab.click("Rename")
    expect tab.value(css("dialog input")) == name
    tab.type(css("dialog input"), "bo")
    tab.click("Save")
    expect tab.is_visible(
      "Someone else is or was called bo. Each person needs a name of their own."
    )
    tab.type(css("dialog input"), "Zoe")
    tab.click("Save")
    expect tab.count(css("dialog")) == 0 and tab.is_visible("Account of Zoe")
    expect not tab.is_visible("Account of {name}")
  })
}

test "a chief's form doesn't undo a rename that was made while it was open" with test_tabs {
  play(() => {
    mine = open_mine()
    tab = invited("di", :chief).0.open_tab("/people")
    tab.click("Account of ann")
    tab.click("Rename")
    tab.type(css("dialog input"), "Ann Moss")
    mine.rename("ann", "Zoe")
    wait(each(0s, 15s))
    tab.click("Save")
    expect mine.ann.send(Server.account.me()).name == "Zoe" and tab.count(css("dialog")) == 1
  })
}

test "a chief who is added by a new ADMIN_EMAIL gets a name of their own" {
  play(() => {
    kill()
    start(["ADMIN_EMAIL=new@example.com"])
    expect signed_in("new").send(Server.account.me()).name == "Chief surveyor 2"
  })
}

test "a chief is told on their account page that a name is taken" with test_tabs {
  play(() => {
    tab = open_mine().chief.open_tab("/account")
    tab.type("Name", "bo")
    tab.click("Save name")
    expect tab.is_visible(
      "Someone else is or was called bo. Each person needs a name of their own."
    )
  })
}

// The o is Cyrillic.
test "a newcomer who changes name just before a chief lets them in is kept out" with test_tabs {
  play(() => {
    (mine, cy) = (open_mine(), joined("cy"))
    tab = mine.chief.open_tab("/people")
    tab.click("Crew of cy")
    rename_self(cy, "B\u{43e}")
    tab.click(css("[role=option]", text: "Day shift"))
    expect cy.send(Server.surveys.list()) fails e and e.kind is :forbidden
  })
}

// After 15 seconds the screen has the new name, but the chief may not have read it.
test "a newcomer is let in just if they have the name that the chief was shown" with test_tabs {
  play(() => {
    (mine, cy) = (open_mine(), joined("cy"))
    tab = mine.chief.open_tab("/people")
    (menu, item) = each(("Crew of", "Day shift"), ("Account of", "Make chief surveyor"))
    choice = css("[role=option], [role=menuitem]", text: item)
    (name, delay, is_menu_open) =
      (each(UserName("cy"), "Cy", "B\u{43e}", "Zoe"), each(0s, 15s), each(true, false))
    if is_menu_open { tab.click("{menu} cy") }
    rename_self(cy, name)
    wait(delay)
    if not is_menu_open { tab.click("{menu} {if delay == 0s { "cy" } else { name }}") }
    tab.click(choice)
    expect cy.send(Server.account.me()).is_let_in == (name == "cy")
    if name == "cy" { return }

    // A chief who has been told can still let them in.
    expect tab.has_text(css("body"), "changed")
    wait(1s)
    tab.click("{menu} {name}")
    tab.click(choice)
    expect cy.send(Server.account.me()).is_let_in
  })
}

test "a chief who renames a newcomer can let them in at once" with test_tabs {
  play(() => {
    (mine, cy) = (open_mine(), joined("cy"))
    tab = mine.chief.open_tab("/people")
    tab.click("Account of cy")
    tab.click("Rename")
    tab.type(css("dialog input"), "Cy Moss")
    tab.click("Save")
    tab.click("Crew of Cy Moss")
    tab.click(css("[role=option]", text: "Day shift"))
    expect cy.send(Server.account.me()).crew == "Day shift"
  })
}

test "a chief can't put off being demoted or shut out by changing their name" with test_tabs {
  play(() => {
    mine = open_mine()
    mine.chief.send(Server.people.set_role(as_seen(mine.chief, "ann"), :chief))
    tab = mine.chief.open_tab("/people")
    (menu, item) = each(("Crew of", "No crew"), ("Account of", "Make surveyor"))
    tab.click("{menu} ann")
    rename_self(mine.ann, "Ann Lee")
    wait(each(0s, 15s))
    tab.click(css("[role=option], [role=menuitem]", text: item))
    me = mine.ann.send(Server.account.me())
    expect if item == "No crew" { me.crew is none } else { not me.is_chief }
  })
}

test "a chief is told why a newcomer wasn't put in a crew" with test_tabs {
  play(() => {
    mine = open_mine()
    rename_self(joined("mal"), "BO")
    tab = mine.chief.open_tab("/people")
    tab.click("Crew of BO")
    tab.click(css("[role=option]", text: "Day shift"))
    expect tab.has_text(css("body"), "Someone else is or was called BO.")
  })
}
