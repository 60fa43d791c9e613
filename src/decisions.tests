import tasks
import test_tabs { css }
import server/scenarios { becomes_true, wait }
import ./crews
import ./main { play }
import ./people
import ./readings { Report }
import ./surveys
import ./testing/accounts { as_seen, crew_named, surveyor }
import ./testing/mines { Mine, deciding, downloaded, locking, mine_with_blunder, open_mine }
import ./testing/screens { open_reading }

with scenarios

// Ann's crew has one reading.
fn mine_with_reading() -> Mine {
  mine = open_mine()
  mine.ann_reports("BM", "A", 1200)
  mine
}

fn decisions_made(mine: Mine) -> List<Text> {
  mine.readings()[0].decisions.map(it => "{it.ruling.name} by {it.by}")
}

test "a crew sets aside its own reading, which stays on record, and puts it back" {
  play(() => {
    mine = mine_with_reading()
    surveyor(mine.chief, "al", "Day shift").send(deciding(mine, 1, :set_aside))
    expect mine.readings()[0].is_set_aside and mine.readings()[0].difference == 1200
    mine.ann.send(deciding(mine, 1, :put_back))
    expect not mine.readings()[0].is_set_aside
    expect decisions_made(mine) == ["set_aside by al", "put_back by ann"]
  })
}

test "a reading that's set aside a second time counts for nothing, for the second reason" {
  play(() => {
    mine = mine_with_reading()
    mine.bo_reports("BM", "A", 1300)
    mine.ann.send(deciding(mine, 1, :set_aside, reason: "Misread"))
    mine.ann.send(deciding(mine, 1, :put_back, reason: "It was right"))
    expect downloaded(mine, "heights")[2] == "A,101.200,In doubt"
    expect downloaded(mine, "readings")[1].ends_with("Z,,,")

    mine.ann.send(deciding(mine, 1, :set_aside, reason: "Wrong peg"))
    expect downloaded(mine, "heights")[2] == "A,101.300,Unchecked"
    row = copy downloaded(mine, "readings")[1]
    expect row.starts_with("1,BM,A,1200,Set aside,") and row.ends_with("Z,,Wrong peg,")
    expect mine.readings()[0].decisions.map(it => it.reason)
      == ["Misread", "It was right", "Wrong peg"]
  })
}

test "only a chief sets aside another crew's reading, and only a chief overrules that" {
  play(() => {
    mine = mine_with_reading()
    expect mine.bo.send(deciding(mine, 1, :set_aside)) fails e
      and e.message == "Only a chief surveyor can set aside or put back another crew's reading."
    mine.chief.send(deciding(mine, 1, :set_aside))
    expect mine.ann.send(deciding(mine, 1, :put_back)) fails e
      and e.message == "A chief surveyor decided on this reading, so only a chief can change that."
    mine.chief.send(deciding(mine, 1, :put_back))
    expect decisions_made(mine) == ["set_aside by Chief surveyor", "put_back by Chief surveyor"]
  })
}

test "a crew can't add to a reading's record without end, and a chief can still decide" {
  play(() => {
    mine = mine_with_reading()
    for _ in 0..3 {
      mine.ann.send(deciding(mine, 1, :set_aside))
      mine.ann.send(deciding(mine, 1, :put_back))
    }

    why =
      "This reading has been set aside and put back so often that only a chief can change it now."
    expect mine.ann.send(deciding(mine, 1, :set_aside)) fails e and e.message == why
    expect mine.ann.send(Server.surveys.get(mine.id)).readings[0].refusal == why
    mine.chief.send(deciding(mine, 1, :set_aside))
    expect decisions_made(mine).size == 7
  })
}

test "someone who moves to another crew has no say over the readings that they left" {
  play(() => {
    mine = mine_with_reading()
    night = crew_named(mine.chief, "Night shift")
    mine.chief.send(Server.crews.assign(as_seen(mine.chief, "ann"), night))
    expect mine.ann.send(deciding(mine, 1, :set_aside)) fails e and e.kind is :forbidden
  })
}

test "each person is offered just the decisions that the server allows them" {
  play(() => {
    mine = mine_with_reading()
    is_set_aside = each(false, true)
    if is_set_aside {
      [mine.ann, mine.chief][each(0, 1)].send(deciding(mine, 1, :set_aside))
    }

    if each(false, true) { mine.chief.send(locking(mine.chief, mine.id)) }

    client = [mine.ann, mine.bo, mine.chief][each(0..3)]
    is_offered = client.send(Server.surveys.get(mine.id)).readings[0].refusal is none
    ruling: Ruling = if is_set_aside { :put_back } else { :set_aside }
    expect is_offered != (client.send(deciding(mine, 1, ruling)) fails _)
  })
}

test "a late decision doesn't undo newer ones" {
  play(() => {
    mine = mine_with_reading()
    late = deciding(mine, 1, :set_aside)
    mine.ann.send(deciding(mine, 1, :set_aside))
    mine.ann.send(deciding(mine, 1, :put_back))
    expect mine.chief.send(late) fails e and e.code == "changed_elsewhere"
    expect mine.chief.send(deciding(mine, 1, :put_back)) fails e
      and e.message == "That reading is not set aside."
    expect decisions_made(mine).size == 2
  })
}

test "if a chief and a crew set a reading aside at once, it's recorded once" {
  play(() => {
    mine = mine_with_reading()
    (call, clients) = (deciding(mine, 1, :set_aside), [copy mine.ann, copy mine.chief])
    simulate(only: [], () => {
      replies = tasks.map_index(2, i => clients[i].post_call(call))
      expect replies.count(reply => reply.status() == 200) == 1 and decisions_made(mine).size == 1
    })
  })
}

// ## Through the page

test "a chief follows a suspect from the drawing, sees the effect, and sets it aside"
    with test_tabs {
  play(() => {
    mine = mine_with_blunder()
    (tab, watching) =
      (mine.chief.open_tab("/surveys/{mine.id}"), mine.bo.open_tab("/surveys/{mine.id}"))
    tab.click(css(".drawing .shared text"))
    expect tab.attribute(css(".halo"), "d") == tab.attribute(css(".drawing .shared .line"), "d")
    expect tab.count(css(".drawing .area")) == 2 and tab.count(css(".drawing .faded")) == 0
    expect tab.texts(css(".measured > *")) == ["A → B", "+330 mm"]
    expect tab.is_visible("Its loops would close if it were between +297 and +306 mm.")
    expect tab.texts(css(".its-loops .number")) == ["+29 mm", "−28 mm"]

    tab.click("Set aside")
    expect tab.texts(css(".preview dd")) == ["2 of 2 loops fail", "The only loop closes"]
    expect tab.is_visible("1 height would change.")
    tab.type("Reason", "Both checks disagree")
    tab.click("Set aside reading")
    expect tab.texts(css(".record strong")) == ["Reported for Day shift", "Set aside"]
    expect tab.texts(css(".record q")) == ["Both checks disagree"]
    expect tab.texts(css(".drawing .set_aside text")) == ["2"]

    expect becomes_true(15s, () => watching.is_visible("The only loop closes"))
    expect watching.texts(css(".drawing .height")) == ["100.000", "101.200", "101.501"]
    expect watching.texts(css(".figures dd")) == ["3 of 5", "4", "0", "1"]
  })
}

test "a reading's record has each person's own words, in order" with test_tabs {
  play(() => {
    mine = open_mine()
    report = Report { ..mine.form("Day shift", "BM", "A", 1200), note: "Wet floor" }
    _ = mine.ann.send(Server.readings.report(mine.id, report))
    surveyor(mine.chief, "al", "Day shift").send(deciding(mine, 1, :set_aside, reason: "Misread"))
    mine.chief.send(deciding(mine, 1, :put_back, reason: "It was right"))
    tab = open_reading(mine.bo, mine, 1)
    expect tab.texts(css(".record strong")) == ["Reported for Day shift", "Set aside", "Put back"]
    expect tab.texts(css(".record q")) == ["Wet floor", "Misread", "It was right"]
    expect tab.texts(css(".record small")).map(it => Text(it.cut(',').0))
      == ["ann", "al", "Chief surveyor"]
    expect downloaded(mine, "readings")[1].ends_with("Z,Wet floor,,")
  })
}

// The last o is Cyrillic.
test "a surveyor whose name looks like the chief's can't pass a decision off as the chief's"
    with test_tabs {
  play(() => {
    mine = mine_with_reading()
    mine.rename("ann", "Chief survey\u{43e}r")
    mine.ann.send(deciding(mine, 1, :set_aside))
    mine.chief.send(deciding(mine, 1, :put_back))
    mine.chief.send(deciding(mine, 1, :set_aside))
    entries = open_reading(mine.bo, mine, 1).texts(css(".record li"))
    expect entries[1].replace("\u{43e}", "o") != entries[3]
  })
}

test "the record marks a decision as a chief's just if its maker was one then, whatever their name"
    with test_tabs {
  play(() => {
    mine = mine_with_reading()
    (was_chief, is_chief) = (each(false, true), each(false, true))
    mine.rename("ann", each("Ann", "Chief surveyor 2"))
    set_chief(mine, "ann", was_chief)
    mine.ann.send(deciding(mine, 1, :set_aside))
    set_chief(mine, "ann", is_chief)
    marks = open_reading(mine.bo, mine, 1).texts(css(".record .badge"))
    expect marks == if was_chief { ["By a chief"] } else { [] }
  })
}

fn set_chief(mine: Mine, name: Str, is_chief: Bool) {
  mine.chief.send(
    Server.people.set_role(as_seen(mine.chief, name), if is_chief { :chief } else { :surveyor })
  )
}

test "a crew is warned before it cuts a marker off, and another crew has no button" with test_tabs {
  play(() => {
    mine = mine_with_reading()
    (own, other) = (open_reading(mine.ann, mine, 1), open_reading(mine.bo, mine, 1))
    own.click("Set aside")
    expect own.is_visible("1 marker would be left with no height.")
    expect other.count(css(".panel button", text: "Set aside")) == 0
    expect other.has_text(css(".panel"), "Only a chief surveyor can set aside")
    other.visit("/surveys/{mine.id}/readings/2")
    expect other.is_visible("This survey has no such reading.")
  })
}

test "a dialog that was opened to set a reading aside never puts it back" with test_tabs {
  play(() => {
    mine = mine_with_reading()
    tab = open_reading(mine.chief, mine, 1)
    tab.click("Set aside")
    tab.type("Reason", "Misread")
    mine.ann.send(deciding(mine, 1, :set_aside))
    wait(15s)
    tab.click("Set aside reading")
    expect tab.has_text(css("dialog"), "changed")
    tab.click("Set aside reading")
    expect tab.is_visible("That reading is already set aside.")
    expect decisions_made(mine) == ["set_aside by ann"]
  })
}

test "a crew puts its reading back, and the loop that had gone returns" with test_tabs {
  play(() => {
    mine = mine_with_reading()
    mine.bo_reports("A", "BM", -1203)
    mine.ann.send(deciding(mine, 1, :set_aside))
    tab = mine.ann.open_tab("/surveys/{mine.id}/loops/2")
    expect tab.has_text(css(".panel"), "There's no such loop now.")
    tab.click(css(".drawing .set_aside text"))
    tab.click("Put back")
    expect tab.texts(css(".preview dd")) == ["No loops to check yet", "The only loop closes"]
    tab.type("Reason", "It was right after all")
    tab.click("Put back reading")
    expect tab.texts(css(".its-loops .number")) == ["−3 mm"]
    expect tab.texts(css(".drawing .height")) == ["100.000", "101.200"]
  })
}
